{"id":"7997f239-cef3-433e-b5af-cdf0f2882ee1","place":"/pubs/<pub>/visit#visit","path":"/pubs/<pub>/visit","key":"<pub>[[[\"day\"],\"{\\\"kind\\\":\\\"parsed\\\",\\\"isOptional\\\":false,\\\"names\\\":[],\\\"parts\\\":[],\\\"rowKey\\\":null,\\\"hasPassword\\\":false}\",[0,\"\",\"\",null,false,[]],[0,\"2027-03-01\",\"2027-03-01\",null,false,[]]]]","presets":[[["day"],"{\"kind\":\"parsed\",\"isOptional\":false,\"names\":[],\"parts\":[],\"rowKey\":null,\"hasPassword\":false}",[0,"","",null,false,[]],[0,"2027-03-01","2027-03-01",null,false,[]]]],"changes":[[["taps"],"{\"kind\":\"list\",\"isOptional\":false,\"names\":[],\"parts\":[{\"kind\":\"record\",\"isOptional\":false,\"names\":[\"tap_id\",\"beer_id\",\"found\",\"typed\"],\"parts\":[{\"kind\":\"text\",\"isOptional\":false,\"names\":[],\"parts\":[],\"rowKey\":null,\"hasPassword\":false},{\"kind\":\"text\",\"isOptional\":true,\"names\":[],\"parts\":[],\"rowKey\":null,\"hasPassword\":false},{\"kind\":\"parsed\",\"isOptional\":false,\"names\":[],\"parts\":[],\"rowKey\":null,\"hasPassword\":false},{\"kind\":\"record\",\"isOptional\":false,\"names\":[\"beer\",\"brewery\"],\"parts\":[{\"kind\":\"text\",\"isOptional\":false,\"names\":[],\"parts\":[],\"rowKey\":null,\"hasPassword\":false},{\"kind\":\"text\",\"isOptional\":false,\"names\":[],\"parts\":[],\"rowKey\":null,\"hasPassword\":false}],\"rowKey\":null,\"hasPassword\":false}],\"rowKey\":{\"typeName\":\"./site/src/visit_screen.Answer\",\"positions\":[0]},\"hasPassword\":false}],\"rowKey\":null,\"hasPassword\":false}",[0,"","",null,false,[]],[0,"","",null,false,[[0,"","",null,false,[[0,"<tap 1>","<tap 1>",null,false,[]],[1,"<beer 1>","<beer 1>",null,false,[]],[0,"empty","empty",null,false,[]],[0,"","",null,false,[[0,"","",null,false,[]],[0,"","",null,false,[]]]]]],[0,"","",null,false,[[0,"<tap 2>","<tap 2>",null,false,[]],[1,"<beer 2>","<beer 2>",null,false,[]],[0,"changed","changed",null,false,[]],[0,"","",null,false,[[0,"Zenith","Zenith",null,false,[]],[0,"Summit","Summit",null,false,[]]]]]]]]],[["note"],"{\"kind\":\"text\",\"isOptional\":false,\"names\":[],\"parts\":[],\"rowKey\":null,\"hasPassword\":false}",[0,"","",null,false,[]],[0,"Busy tonight","Busy tonight",null,false,[]]]],"fields":{"taps.1.typed.beer":[{"label":"What's on tap 2 now?","text":"Zenith"}],"taps.1.typed.brewery":[{"label":"New to the book. Which rival brews it?","text":"Summit"}],"note":[{"label":"Notes for the team","text":"Busy tonight"}]},"changedAt":1803891600460}
