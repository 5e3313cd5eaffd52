{"name":"Gerald","seed":897518527,"offers":[["steak","cabbage"],["butterfly","yarn"],["thistle","fish","boot"],["hammock","roof","urn"],["steak","cabbage","mouse"],["drum","butterfly","crag"],["cabbage","thistle"],["cave","box"],["mouse","steak"],["drum","pond","yarn"],["pepper","cabbage","cream"],["hammock","urn","box"],["cabbage","thistle","fish"],["drum","flute","butterfly"],["fish","cream","egg"],["cave","hammock"],["cabbage","thistle"],["flute","pond","yarn"],["boot","pepper","fish"],["roof","hammock"],["steak","egg","thistle"],["pond","drum","butterfly"],["cabbage","thistle"],["cave","urn","hammock"],["steak","cream"],["yarn","pond"],["mouse","egg"],["cave","haystack"]]}
