{"name":"Zoë","seed":821283919,"offers":[["egg","pepper"],["crag","butterfly","drum"],["steak","egg","fish"],["haystack","hammock"],["cabbage","steak","mouse"],["drum","butterfly","flute"],["cabbage","thistle","cream"],["cave","urn","hammock"],["cream","fish","egg"],["crag","drum","flute"],["thistle","egg","mouse"],["urn","hammock","box"],["mouse","cabbage"],["crag","flute"],["pepper","egg","steak"],["cave","roof"],["pepper","cream"],["flute","butterfly","drum"],["mouse","boot","cream"],["hammock","haystack","cave"],["cream","pepper"],["drum","flute"],["mouse","boot"],["hammock","roof","urn"],["cabbage","cream","pepper"],["butterfly","drum","pond"],["egg","cream","fish"],["cave","roof","urn"]]}
