{"name":"Rumpus","seed":702921833,"offers":[["mouse","cream","fish"],["drum","butterfly","yarn"],["pepper","steak","boot"],["box","roof"],["thistle","egg","pepper"],["yarn","flute"],["fish","boot"],["urn","roof"],["mouse","boot","steak"],["yarn","flute","crag"],["fish","pepper","mouse"],["urn","box","cave"],["steak","egg","boot"],["yarn","pond","drum"],["pepper","steak"],["urn","box","haystack"],["steak","cream"],["yarn","drum"],["cream","mouse","cabbage"],["haystack","hammock","cave"],["cabbage","pepper","fish"],["yarn","flute"],["pepper","thistle","egg"],["box","cave"],["fish","boot"],["butterfly","crag","flute"],["thistle","pepper","boot"],["urn","hammock"]]}
