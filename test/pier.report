Aircraft types, narrowest first
  AT76, E190, A320, B752, B763, B789, B77W, A388

What each stand can take
  A1: AT76 to B752
    too close to Blast fence: B763 and up
  A2: AT76 to B789
    too close to Service road: B77W, A388
  A3L: AT76 to B77W
    too close to Service road: A388
  A3: any type
  A3R: any type
  A4: any type

Blocking rules
  B763, B789 on A2 blocks B752 and up on A3L
  B789 on A2 blocks B77W, A388 on A3
  any type on A3L blocks any type on A3
  E190 and up on A3L blocks B789 on A3R
  A320 and up on A3L blocks B752 and up on A3R
  B752 and up on A3L blocks A320 and up on A3R
  B789 on A3L blocks E190 and up on A3R
  any type on A3 blocks any type on A3R
  A388 on A3R blocks B789 and up on A4

Tightest spot
  B752 at A2 and B763 at A3L
  Allowed: 754.0 cm apart, and 750 cm is required, which leaves 4.0 cm
  A is (7502.0, -2901.0), on B752 at A2
  B is (8022.0, -3447.0), on B763 at A3L

  Overview, 106.5 m across, north up
  ┌────────────────────────────────────────────────────────────────────────┐
  │                 ⢠⢆                                                     │
  │                ⢠⠃⠈⡆                             ⢠⠚⢄                    │
  │                ⢸  ⡇                            ⢠⠃ ⠈⡆                   │
  │                ⢸  ⡇                            ⢸   ⡇                   │
  │                ⢸  ⡇                            ⢸   ⡇                   │
  │                ⢸  ⣇                            ⢸   ⡇                   │
  │             ⣀⠤⠊⠁   ⠉⠢⢄                         ⢸   ⡇                   │
  │          ⣀⠔⠊          ⠉⠢⢄                     ⡠⠜   ⠣⢄⡀                 │
  │       ⣀⠔⠊                ⠉⠒⢄⡀              ⡠⠔⠉       ⠈⠒⢄⡀              │
  │     ⡔⠉⣀⣀⡠⠤⠤⠒⠒⠊⠉⢹  ⡏⠉⠉⠒⠒⠢⠤⢄⣀⣀⠈⠒⡄         ⡠⠔⠉             ⠈⠒⢄⡀           │
  │     ⠉⠉         ⢸  ⡇         ⠉⠉A     ⢀⡠⠔⠉                   ⠈⠒⠤⡀        │
  │                ⢸  ⡇             ⠂⢀⡠⠒⠁   ⣀⣀⠤⠤⠔⠒⠊⢹   ⡏⠑⠒⠒⠤⠤⣀⣀   ⠈⠑⠤⡀     │
  │                ⢸  ⡇              B⠤⠤⠒⠒⠉⠉       ⢸   ⡇       ⠉⠉⠑⠒⠢⠤⢼     │
  │                ⢸  ⡇                            ⢸   ⡇                   │
  │               ⡠⠊  ⠑⠢⡀                          ⢸   ⡇                   │
  │             ⡔⠉      ⠈⠢⡄                        ⢸   ⡇                   │
  │             ⠓⠒⠉⠉⠉⠉⠉⠉⠑⠒⠃                        ⢸   ⡇                   │
  │                                              ⢀⠔⠊   ⠉⠢⡀                 │
  │                                            ⡠⠔⠁       ⠈⠑⢄               │
  │                                            ⠧⠤⠔⠒⠒⠒⠒⠒⠒⠒⠒⠤⠼               │
  └────────────────────────────────────────────────────────────────────────┘

  Close-up, 41.5 m across, north up
  ┌────────────────────────────────────────────────────────────────────────┐
  │ ⢠⠤⣀⣀⡀                   ⠈⠒⢄⡀                                  ⣀⠤⠊⠁     │
  │ ⢸   ⠈⠉⠉⠒⠒⠢⠤⠤⣀⣀⡀            ⠈⠒⢄⡀                            ⣀⠔⠊         │
  │ ⢸             ⠈⠉⠉⠒⠒⠢⠤⠤⣀⣀      ⡇                         ⣀⠔⠊            │
  │ ⢸                       ⠉⠉⠑⠒⠒⠤A                      ⣀⠔⠊               │
  │ ⢸                               ⠄                 ⡠⠔⠉                  │
  │ ⢸                                ⠐             ⡠⠔⠉                     │
  │ ⢸                                  ⠁⢀      ⢀⡠⠔⠉                    ⢀⣀⡠⠤│
  │ ⢸                                     ⠄ ⢀⡠⠒⠁               ⣀⣀⠤⠤⠒⠒⠊⠉⠁   │
  │ ⢸                                      B⠁         ⢀⣀⡠⠤⠔⠒⠒⠉⠉            │
  │ ⢸                                      ⢸  ⣀⣀⠤⠤⠒⠒⠊⠉⠁                    │
  │ ⢸                                      ⠘⠉⠉                             │
  │ ⢸                                                                      │
  └────────────────────────────────────────────────────────────────────────┘
