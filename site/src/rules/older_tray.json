{"seed":7,"lineup":"usual","attempts":[
{"round":{"kind":"mixed","reference":{"shape":"smooth","color":"red","light":"noon"},"yours":{"shape":"rippled","color":"black","light":"skylight"},"target":16,"start":"rough"},"answer":16},
{"round":{"kind":"mixed","reference":{"shape":"rippled","color":"honey","light":"noon"},"yours":{"shape":"smooth","color":"speckled","light":"overcast"},"target":11,"start":"glassy"},"answer":14},
{"round":{"kind":"control","reference":{"shape":"faceted","color":"honey","light":"skylight"},"yours":{"shape":"faceted","color":"honey","light":"skylight"},"target":10,"start":"rough"},"answer":9},
{"round":{"kind":{"trial":["bumps","yours"]},"reference":{"shape":"smooth","color":"green","light":"sunset"},"yours":{"shape":"bumpy","color":"green","light":"sunset"},"target":7,"start":"rough"},"answer":8},
{"round":{"kind":{"trial":["darkness","yours"]},"reference":{"shape":"faceted","color":"cream","light":"skylight"},"yours":{"shape":"faceted","color":"black","light":"skylight"},"target":12,"start":"rough"},"answer":8},
{"round":{"kind":{"trial":["cloud","reference"]},"reference":{"shape":"bumpy","color":"red","light":"overcast"},"yours":{"shape":"bumpy","color":"red","light":"noon"},"target":16,"start":"glassy"},"answer":14},
{"round":{"kind":{"trial":["bumps","reference"]},"reference":{"shape":"bumpy","color":"green","light":"sunset"},"yours":{"shape":"smooth","color":"green","light":"sunset"},"target":12,"start":"rough"},"answer":13}
]}
