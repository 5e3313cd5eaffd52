{"name":"Quorum","seed":589845536,"offers":[["fish","cabbage"],["pond","flute"],["cream","cabbage"],["hammock","haystack"],["fish","egg","steak"],["drum","pond","yarn"],["steak","boot","egg"],["haystack","urn","box"],["cream","pepper","cabbage"],["flute","drum","pond"],["boot","mouse","pepper"],["roof","cave","urn"],["thistle","fish"],["flute","yarn","pond"],["steak","cream"],["roof","hammock","box"],["mouse","steak"],["drum","pond","yarn"],["pepper","fish"],["cave","urn"],["egg","cream","fish"],["butterfly","flute","crag"],["cabbage","cream"],["haystack","hammock"],["boot","fish"],["flute","butterfly"],["pepper","cream"],["cave","haystack"]]}
