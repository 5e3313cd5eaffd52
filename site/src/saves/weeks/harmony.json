{"name":"Mabel","seed":880940535,"offers":[["cabbage","thistle","pepper"],["pond","yarn","flute"],["pepper","mouse"],["box","haystack"],["fish","pepper","mouse"],["crag","pond"],["boot","egg","steak"],["hammock","box","haystack"],["boot","cabbage"],["yarn","crag","drum"],["steak","cabbage","pepper"],["hammock","cave","haystack"],["cream","pepper","boot"],["crag","flute","drum"],["egg","thistle"],["hammock","cave"],["thistle","pepper","fish"],["yarn","crag","butterfly"],["mouse","pepper","cabbage"],["hammock","box","roof"],["egg","fish","pepper"],["butterfly","flute","pond"],["egg","thistle","fish"],["urn","cave","haystack"],["boot","mouse","fish"],["pond","yarn","drum"],["cream","egg","cabbage"],["box","haystack","urn"]]}
