{"band":{"id":0,"name":"Duo","content":{"group":[{"id":1,"name":"Theo","content":{"group":[{"id":2,"name":"Piano","content":{"instrument":[{"name":"Keys","mic":"","signal":{"stereo":1},"hears":[]}]},"fallbacks":[]},{"id":3,"name":"Synth","content":{"instrument":[{"name":"Keys","mic":"","signal":{"stereo":5},"hears":[]}]},"fallbacks":[]}]},"fallbacks":[{"name":"Shared","sacrifice":5,"inputs":[{"name":"Keys","mic":"","signal":"mono","hears":[2,3]}]}]},{"id":4,"name":"June","content":{"group":[{"id":5,"name":"Voice","content":{"instrument":[{"name":"Voice","mic":"","signal":"mono","hears":[]}]},"fallbacks":[]},{"id":6,"name":"Bass","content":{"instrument":[{"name":"Bass","mic":"","signal":"mono","hears":[]}]},"fallbacks":[]}]},"fallbacks":[]}]},"fallbacks":[]},"songs":[{"id":1001,"title":"Early","instruments":[2,3]},{"id":1002,"title":"Late","instruments":[2,3,5,6]}],"shows":[{"id":1003,"venue":"First","date":"2027-03-01","desk":{"size":3,"pairs_start_odd":true},"set_list":[1001],"played":{"feeds":[{"player":{"id":1,"number":1,"name":"Theo"},"name":"Keys","mic":"","form":"left","carries":[],"instruments":[{"id":3,"name":"Synth"}]},{"player":{"id":1,"number":1,"name":"Theo"},"name":"Keys","mic":"","form":"right","carries":[],"instruments":[{"id":3,"name":"Synth"}]},{"player":{"id":1,"number":1,"name":"Theo"},"name":"Keys","mic":"","form":"summed","carries":[],"instruments":[{"id":2,"name":"Piano"}]}],"compromises":[{"player":{"id":1,"number":1,"name":"Theo"},"subject":"Keys","remedy":"Summed to mono","sacrifice":1}],"order":[]},"keeps_channels":false,"pins":[]},{"id":1004,"venue":"Second","date":"2027-03-01","desk":{"size":3,"pairs_start_odd":true},"set_list":[1002],"keeps_channels":true,"pins":[{"channel":2,"input":{"alike":[{"channel":2,"feed":{"player":{"id":4,"number":2,"name":"June"},"name":"Voice","mic":"","form":"mono","carries":[],"instruments":[{"id":5,"name":"Voice"}]},"namesake":5}],"which":0}}]}],"next_id":1005}