{"band":{"id":0,"name":"Low Tide Radio","content":{"group":[{"id":1,"name":"Marta","content":{"group":[{"id":11,"name":"Drum kit","content":{"instrument":[{"name":"Kick","mic":"Beta 52","signal":"mono","hears":[]},{"name":"Snare","mic":"SM57","signal":"mono","hears":[]},{"name":"Snare under","mic":"SM57","signal":"mono","hears":[]},{"name":"Hi-hat","mic":"SM81","signal":"mono","hears":[]},{"name":"Rack tom","mic":"e604","signal":"mono","hears":[]},{"name":"Floor tom","mic":"e604","signal":"mono","hears":[]},{"name":"Overheads","mic":"KM 184","signal":{"stereo":4},"hears":[]}]},"fallbacks":[{"name":"Five mics","sacrifice":6,"inputs":[{"name":"Kick","mic":"Beta 52","signal":"mono","hears":[]},{"name":"Snare","mic":"SM57","signal":"mono","hears":[]},{"name":"Floor tom","mic":"e604","signal":"mono","hears":[]},{"name":"Overheads","mic":"KM 184","signal":{"stereo":4},"hears":[]}]},{"name":"Three mics","sacrifice":15,"inputs":[{"name":"Kick","mic":"Beta 52","signal":"mono","hears":[]},{"name":"Snare","mic":"SM57","signal":"mono","hears":[]},{"name":"Overhead","mic":"KM 184","signal":"mono","hears":[]}]},{"name":"Kick and overhead","sacrifice":26,"inputs":[{"name":"Kick","mic":"Beta 52","signal":"mono","hears":[]},{"name":"Overhead","mic":"KM 184","signal":"mono","hears":[]}]},{"name":"One mic","sacrifice":45,"inputs":[{"name":"Whole kit","mic":"M 160","signal":"mono","hears":[]}]}]},{"id":12,"name":"Sample pad","content":{"instrument":[{"name":"Pad","mic":"DI","signal":{"stereo":2},"hears":[]}]},"fallbacks":[]}]},"fallbacks":[]},{"id":2,"name":"Dev","content":{"group":[{"id":21,"name":"Bass","content":{"instrument":[{"name":"Bass DI","mic":"DI","signal":"mono","hears":[]},{"name":"Bass cab","mic":"RE20","signal":"mono","hears":[]}]},"fallbacks":[{"name":"DI only","sacrifice":2,"inputs":[{"name":"Bass DI","mic":"DI","signal":"mono","hears":[]}]}]},{"id":22,"name":"Bass synth","content":{"instrument":[{"name":"Bass synth","mic":"DI","signal":"mono","hears":[]}]},"fallbacks":[]}]},"fallbacks":[{"name":"A/B box","sacrifice":9,"inputs":[{"name":"Bass DI","mic":"DI","signal":"mono","hears":[21,22]}]}]},{"id":3,"name":"Ines","content":{"group":[{"id":6,"name":"Strings","content":{"group":[{"id":31,"name":"Lead guitar","content":{"instrument":[{"name":"Lead amp","mic":"SM57","signal":"mono","hears":[]},{"name":"Lead ribbon","mic":"R-121","signal":"mono","hears":[]}]},"fallbacks":[{"name":"One mic","sacrifice":3,"inputs":[{"name":"Lead amp","mic":"SM57","signal":"mono","hears":[]}]}]},{"id":32,"name":"Lap steel","content":{"instrument":[{"name":"Lap steel","mic":"e906","signal":"mono","hears":[]}]},"fallbacks":[]},{"id":33,"name":"Banjo","content":{"instrument":[{"name":"Banjo","mic":"DPA 4099","signal":"mono","hears":[]}]},"fallbacks":[]}]},"fallbacks":[{"name":"Share one amp","sacrifice":8,"inputs":[{"name":"Lead amp","mic":"SM57","signal":"mono","hears":[31,32]}]}]},{"id":34,"name":"High harmony","content":{"instrument":[{"name":"Ines vocal","mic":"SM58","signal":"mono","hears":[]}]},"fallbacks":[]}]},"fallbacks":[]},{"id":4,"name":"Theo","content":{"group":[{"id":7,"name":"Keyboards","content":{"group":[{"id":41,"name":"Piano","content":{"instrument":[{"name":"Piano","mic":"DI","signal":{"stereo":5},"hears":[]}]},"fallbacks":[]},{"id":42,"name":"Synth","content":{"instrument":[{"name":"Synth","mic":"DI","signal":{"stereo":7},"hears":[]}]},"fallbacks":[]}]},"fallbacks":[{"name":"Own submixer","sacrifice":5,"inputs":[{"name":"Keys mix","mic":"DI","signal":{"stereo":6},"hears":[41,42]}]}]},{"id":8,"name":"Mic stands","content":{"group":[{"id":43,"name":"Glockenspiel","content":{"instrument":[{"name":"Glock","mic":"SM81","signal":"mono","hears":[]}]},"fallbacks":[]},{"id":44,"name":"Trumpet","content":{"instrument":[{"name":"Trumpet","mic":"MD 421","signal":"mono","hears":[]}]},"fallbacks":[]},{"id":45,"name":"Low harmony","content":{"instrument":[{"name":"Theo vocal","mic":"SM58","signal":"mono","hears":[]}]},"fallbacks":[]}]},"fallbacks":[{"name":"Trumpet on the vocal mic","sacrifice":7,"inputs":[{"name":"Glock","mic":"SM81","signal":"mono","hears":[43]},{"name":"Theo vocal","mic":"SM58","signal":"mono","hears":[44,45]}]},{"name":"One mic for all","sacrifice":17,"inputs":[{"name":"Theo vocal","mic":"SM58","signal":"mono","hears":[43,44,45]}]}]}]},"fallbacks":[]},{"id":5,"name":"June","content":{"group":[{"id":9,"name":"Guitars","content":{"group":[{"id":51,"name":"Acoustic guitar","content":{"instrument":[{"name":"Acoustic DI","mic":"DI","signal":"mono","hears":[]},{"name":"Acoustic mic","mic":"KM 184","signal":"mono","hears":[]}]},"fallbacks":[{"name":"Pickup only","sacrifice":3,"inputs":[{"name":"Acoustic DI","mic":"DI","signal":"mono","hears":[]}]}]},{"id":52,"name":"Rhythm guitar","content":{"instrument":[{"name":"Rhythm amp","mic":"e906","signal":"mono","hears":[]}]},"fallbacks":[]}]},"fallbacks":[{"name":"Both through the amp","sacrifice":16,"inputs":[{"name":"Rhythm amp","mic":"e906","signal":"mono","hears":[51,52]}]}]},{"id":10,"name":"Front mics","content":{"group":[{"id":54,"name":"Lead vocal","content":{"instrument":[{"name":"June vocal","mic":"Beta 58","signal":"mono","hears":[]},{"name":"Vocal FX","mic":"DI","signal":{"stereo":3},"hears":[]}]},"fallbacks":[{"name":"No pedals","sacrifice":11,"inputs":[{"name":"June vocal","mic":"Beta 58","signal":"mono","hears":[]}]}]},{"id":53,"name":"Harmonica","content":{"instrument":[{"name":"Harmonica","mic":"520DX","signal":"mono","hears":[]}]},"fallbacks":[]}]},"fallbacks":[{"name":"One mic, no pedals","sacrifice":15,"inputs":[{"name":"June vocal","mic":"Beta 58","signal":"mono","hears":[54,53]}]}]}]},"fallbacks":[]}]},"fallbacks":[]},"songs":[{"id":61,"title":"Harbour Lights","instruments":[11,21,31,52,54,41,34,45]},{"id":62,"title":"Static Bloom","instruments":[11,12,22,31,42,54]},{"id":63,"title":"Porch Song","instruments":[21,33,51,53,54,34]},{"id":64,"title":"Paper Boats","instruments":[11,21,32,43,51,54]},{"id":65,"title":"Slow Thaw","instruments":[32,41,51,54]},{"id":66,"title":"Brass Weather","instruments":[11,21,31,52,54,44,42,34]},{"id":67,"title":"Night Bus","instruments":[12,22,42,54,45]},{"id":68,"title":"Last Ferry Home","instruments":[31,41,51,53,54]}],"shows":[{"id":71,"venue":"Albion Hall","date":"2027-03-11","desk":{"size":32,"pairs_start_odd":true},"set_list":[61,62,63,64,65,66,67,68],"played":{"feeds":[{"player":{"id":1,"number":1,"name":"Marta"},"name":"Kick","mic":"Beta 52","form":"mono","carries":[]},{"player":{"id":1,"number":1,"name":"Marta"},"name":"Snare","mic":"SM57","form":"mono","carries":[]},{"player":{"id":1,"number":1,"name":"Marta"},"name":"Snare under","mic":"SM57","form":"mono","carries":[]},{"player":{"id":1,"number":1,"name":"Marta"},"name":"Hi-hat","mic":"SM81","form":"mono","carries":[]},{"player":{"id":1,"number":1,"name":"Marta"},"name":"Rack tom","mic":"e604","form":"mono","carries":[]},{"player":{"id":1,"number":1,"name":"Marta"},"name":"Floor tom","mic":"e604","form":"mono","carries":[]},{"player":{"id":1,"number":1,"name":"Marta"},"name":"Overheads","mic":"KM 184","form":"left","carries":[]},{"player":{"id":1,"number":1,"name":"Marta"},"name":"Overheads","mic":"KM 184","form":"right","carries":[]},{"player":{"id":1,"number":1,"name":"Marta"},"name":"Pad","mic":"DI","form":"left","carries":[]},{"player":{"id":1,"number":1,"name":"Marta"},"name":"Pad","mic":"DI","form":"right","carries":[]},{"player":{"id":2,"number":2,"name":"Dev"},"name":"Bass DI","mic":"DI","form":"mono","carries":[]},{"player":{"id":2,"number":2,"name":"Dev"},"name":"Bass cab","mic":"RE20","form":"mono","carries":[]},{"player":{"id":2,"number":2,"name":"Dev"},"name":"Bass synth","mic":"DI","form":"mono","carries":[]},{"player":{"id":3,"number":3,"name":"Ines"},"name":"Lead amp","mic":"SM57","form":"mono","carries":[]},{"player":{"id":3,"number":3,"name":"Ines"},"name":"Lead ribbon","mic":"R-121","form":"mono","carries":[]},{"player":{"id":3,"number":3,"name":"Ines"},"name":"Lap steel","mic":"e906","form":"mono","carries":[]},{"player":{"id":3,"number":3,"name":"Ines"},"name":"Banjo","mic":"DPA 4099","form":"mono","carries":[]},{"player":{"id":3,"number":3,"name":"Ines"},"name":"Ines vocal","mic":"SM58","form":"mono","carries":[]},{"player":{"id":4,"number":4,"name":"Theo"},"name":"Piano","mic":"DI","form":"left","carries":[]},{"player":{"id":4,"number":4,"name":"Theo"},"name":"Piano","mic":"DI","form":"right","carries":[]},{"player":{"id":4,"number":4,"name":"Theo"},"name":"Synth","mic":"DI","form":"left","carries":[]},{"player":{"id":4,"number":4,"name":"Theo"},"name":"Synth","mic":"DI","form":"right","carries":[]},{"player":{"id":4,"number":4,"name":"Theo"},"name":"Glock","mic":"SM81","form":"mono","carries":[]},{"player":{"id":4,"number":4,"name":"Theo"},"name":"Trumpet","mic":"MD 421","form":"mono","carries":[]},{"player":{"id":4,"number":4,"name":"Theo"},"name":"Theo vocal","mic":"SM58","form":"mono","carries":[]},{"player":{"id":5,"number":5,"name":"June"},"name":"Acoustic DI","mic":"DI","form":"mono","carries":[]},{"player":{"id":5,"number":5,"name":"June"},"name":"Acoustic mic","mic":"KM 184","form":"mono","carries":[]},{"player":{"id":5,"number":5,"name":"June"},"name":"Rhythm amp","mic":"e906","form":"mono","carries":[]},{"player":{"id":5,"number":5,"name":"June"},"name":"Vocal FX","mic":"DI","form":"left","carries":[]},{"player":{"id":5,"number":5,"name":"June"},"name":"Vocal FX","mic":"DI","form":"right","carries":[]},{"player":{"id":5,"number":5,"name":"June"},"name":"June vocal","mic":"Beta 58","form":"mono","carries":[]},{"player":{"id":5,"number":5,"name":"June"},"name":"Harmonica","mic":"520DX","form":"mono","carries":[]}],"compromises":[]}},{"id":72,"venue":"The Old Granary","date":"2027-03-12","desk":{"size":16,"pairs_start_odd":true},"set_list":[61,62,64,65,66,68]},{"id":73,"venue":"The Ferry Inn","date":"2027-03-13","desk":{"size":10,"pairs_start_odd":true},"set_list":[61,64,65,66,68]},{"id":74,"venue":"Saltmarsh Festival","date":"2027-03-19","desk":{"size":24,"pairs_start_odd":true},"set_list":[62,61,63,67,66]},{"id":75,"venue":"Spindle Records","date":"2027-03-20","desk":{"size":6,"pairs_start_odd":true},"set_list":[65,64,68]}],"next_id":100}