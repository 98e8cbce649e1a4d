Load empty: reaches 0 of 0 stations

Load tug: reaches 0 of 0 stations without sliding

Proposal bin:
  Load empty: loses 0 stations
  Load tug: loses 0 stations
