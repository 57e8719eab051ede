name,ra,dec,mag
Alcyone,56.871,24.105,2.9
Atlas,57.291,24.053,3.6
Electra,56.219,24.113,3.7
Maia,56.457,24.368,3.9
Merope,56.582,23.948,4.2
Taygeta,56.302,24.467,4.3
Pleione,57.297,24.137,5.1
HD 23753,57.087,23.421,5.4
Celaeno,56.201,24.289,5.5
18 Tauri,56.291,24.839,5.7
Asterope,56.477,24.555,5.8
HD 23923,57.431,23.712,6.2
22 Tauri,56.512,24.528,6.4
