{"seed":314159,"month":455,"entries":[
  {"month":0,"move":{"tip":["sandstone",12]}},
  {"month":0,"move":{"tip":["sandstone",12]}},
  {"month":0,"move":{"sell_rubble":"sandstone"}},
  {"month":0,"move":{"build":36}},
  {"month":0,"move":{"set_routine":["sandstone",{"tip":12}]}},
  {"month":23,"move":{"deliver":"rockery"}},
  {"month":23,"move":{"sell":"gardener"}},
  {"month":23,"move":{"buy_rights":"slate"}},
  {"month":23,"move":{"tip":["slate",62]}},
  {"month":23,"move":{"tip":["slate",62]}},
  {"month":23,"move":{"sell_rubble":"slate"}},
  {"month":23,"move":{"set_routine":["slate",{"tip":62}]}},
  {"month":30,"move":{"sell":"gardener"}},
  {"month":30,"move":{"build":120}},
  {"month":30,"move":{"instruct":{"place":120,"buyers":["gardener","paver","jeweler"],"rocks":["sandstone","slate","granite"]}}},
  {"month":130,"move":{"deliver":"inn_yard"}},
  {"month":130,"move":{"sell":"paver"}},
  {"month":130,"move":{"sell":"gardener"}},
  {"month":130,"move":{"buy_rights":"granite"}},
  {"month":130,"move":{"sell_rubble":"granite"}},
  {"month":130,"move":{"set_routine":["granite",{"tip":62}]}},
  {"month":130,"move":{"buy_rights":"marble"}},
  {"month":130,"move":{"tip":["marble",0]}},
  {"month":130,"move":{"tip":["marble",42]}},
  {"month":130,"move":{"set_routine":["marble","sell"]}},
  {"month":130,"move":{"set_routine":["slate","keep"]}},
  {"month":150,"move":{"sell":"paver"}},
  {"month":150,"move":{"build":190}},
  {"month":290,"move":{"deliver":"fountain"}},
  {"month":290,"move":{"sell":"gardener"}},
  {"month":290,"move":{"buy_rights":"jasper"}},
  {"month":290,"move":{"tip":["jasper",0]}},
  {"month":290,"move":{"sell_rubble":"jasper"}},
  {"month":290,"move":{"set_routine":["granite","keep"]}},
  {"month":290,"move":{"take_down":36}},
  {"month":450,"move":{"sell":"jeweler"}}
]}
