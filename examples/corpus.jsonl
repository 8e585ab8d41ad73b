{"name":"news","text":"The New York-based caf\u00e9 doesn't close. Zo\u00eb runs it.","tokens":{"spaces":[[0,3],[4,7],[8,18],[19,24],[25,32],[33,39],[40,44],[45,49],[50,53]],"fine":[[0,3],[4,7],[8,12],[12,13],[13,18],[19,24],[25,29],[29,32],[33,38],[38,39],[40,44],[45,49],[50,52],[52,53]]},"spans":{"sentence":[{"start":0,"end":39},{"start":40,"end":53}],"phrase":[{"start":0,"end":24,"label":"NP"},{"start":4,"end":12,"label":"NP"},{"start":25,"end":38,"label":"VP"},{"start":40,"end":44,"label":"NP"},{"start":45,"end":52,"label":"VP"}],"name":[{"start":4,"end":12,"label":"PLACE"},{"start":40,"end":44,"label":"PERSON"}]}}
{"name":"letter","text":"We met at a cafe\u0301 in Hue\u0302\u0301.\nThe cafeteria was shut.","tokens":{"spaces":[[0,2],[3,6],[7,9],[10,11],[12,18],[19,21],[22,30],[31,34],[35,44],[45,48],[49,54]],"fine":[[0,2],[3,6],[7,9],[10,11],[12,18],[19,21],[22,29],[29,30],[31,34],[35,44],[45,48],[49,53],[53,54]]},"spans":{"sentence":[{"start":0,"end":30},{"start":31,"end":54}],"phrase":[{"start":10,"end":29,"label":"NP"},{"start":19,"end":29,"label":"PP"},{"start":31,"end":44,"label":"NP"}],"name":[{"start":22,"end":29,"label":"PLACE"}]}}
