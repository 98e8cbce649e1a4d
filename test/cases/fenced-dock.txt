Load empty: reaches 0 of 2 stations
  dock: unreachable, the load fits there but has no route
  not so far: unreachable, the load fits there but has no route

Load pallet: reaches 0 of 2 stations without sliding
  dock: unreachable, the load fits there but has no route
  not so far: unreachable, the load fits there but has no route
