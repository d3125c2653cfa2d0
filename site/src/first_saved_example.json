{"devices":[{"id":1,"name":"Blu-ray player","kind":"disc_player","sends":{"stated":[["hd",true],["uhd",true],["uhd_hdr",true],["uhd_120",false],["stereo",true],["surround",true],["lossless",true],["atmos",true]]},"plays":{"stated":[]},"ports":[{"id":1,"name":"HDMI out","connector":"hdmi","direction":"output","carries":{"stated":[["hd",true],["uhd",true],["uhd_hdr",true],["uhd_120",false],["stereo",true],["surround",true],["lossless",true],["atmos",true]]}},{"id":2,"name":"Coaxial out","connector":"coaxial","direction":"output","carries":{"stated":[["hd",false],["uhd",false],["uhd_hdr",false],["uhd_120",false],["stereo",true],["surround",true],["lossless",false],["atmos",false]]}}],"is_out_of_reach":false},{"id":2,"name":"Console","kind":"console","sends":{"stated":[["hd",true],["uhd",true],["uhd_hdr",true],["uhd_120",true],["stereo",true],["surround",true],["lossless",true],["atmos",true]]},"plays":{"stated":[]},"ports":[{"id":1,"name":"HDMI out","connector":"hdmi","direction":"output","carries":{"stated":[["hd",true],["uhd",true],["uhd_hdr",true],["uhd_120",true],["stereo",true],["surround",true],["lossless",true],["atmos",true]]}}],"is_out_of_reach":false},{"id":3,"name":"Streamer","kind":"streamer","sends":{"stated":[["hd",true],["uhd",true],["uhd_hdr",true],["uhd_120",false],["stereo",true],["surround",true],["lossless",true],["atmos",true]]},"plays":{"stated":[]},"ports":[{"id":1,"name":"HDMI out","connector":"hdmi","direction":"output","carries":{"stated":[["hd",true],["uhd",true],["uhd_hdr",true],["uhd_120",false],["stereo",true],["surround",true],["lossless",true],["atmos",true]]}}],"is_out_of_reach":false},{"id":4,"name":"Cable box","kind":"tuner","sends":{"stated":[["hd",true],["uhd",false],["uhd_hdr",false],["uhd_120",false],["stereo",true],["surround",true],["lossless",false],["atmos",false]]},"plays":{"stated":[]},"ports":[{"id":1,"name":"HDMI out","connector":"hdmi","direction":"output","carries":{"stated":[["hd",true],["uhd",false],["uhd_hdr",false],["uhd_120",false],["stereo",true],["surround",true],["lossless",false],["atmos",false]]}},{"id":2,"name":"Optical out","connector":"optical","direction":"output","carries":{"stated":[["hd",false],["uhd",false],["uhd_hdr",false],["uhd_120",false],["stereo",true],["surround",true],["lossless",false],["atmos",false]]}}],"is_out_of_reach":false},{"id":5,"name":"Turntable","kind":"turntable","sends":{"stated":[["hd",false],["uhd",false],["uhd_hdr",false],["uhd_120",false],["stereo",true],["surround",false],["lossless",false],["atmos",false]]},"plays":{"stated":[]},"ports":[{"id":1,"name":"RCA out","connector":"rca","direction":"output","carries":{"stated":[["hd",false],["uhd",false],["uhd_hdr",false],["uhd_120",false],["stereo",true],["surround",false],["lossless",false],["atmos",false]]}}],"is_out_of_reach":false},{"id":6,"name":"Old receiver","kind":"receiver","sends":{"stated":[["hd",true],["uhd",false],["uhd_hdr",false],["uhd_120",false],["stereo",true],["surround",true],["lossless",true],["atmos",false]]},"plays":{"stated":[["hd",false],["uhd",false],["uhd_hdr",false],["uhd_120",false],["stereo",true],["surround",true],["lossless",true],["atmos",false]]},"ports":[{"id":1,"name":"HDMI 1","connector":"hdmi","direction":"input","carries":{"stated":[["hd",true],["uhd",false],["uhd_hdr",false],["uhd_120",false],["stereo",true],["surround",true],["lossless",true],["atmos",false]]}},{"id":2,"name":"HDMI 2","connector":"hdmi","direction":"input","carries":{"stated":[["hd",true],["uhd",false],["uhd_hdr",false],["uhd_120",false],["stereo",true],["surround",true],["lossless",true],["atmos",false]]}},{"id":3,"name":"Optical","connector":"optical","direction":"input","carries":{"stated":[["hd",false],["uhd",false],["uhd_hdr",false],["uhd_120",false],["stereo",true],["surround",true],["lossless",false],["atmos",false]]}},{"id":4,"name":"Coaxial","connector":"coaxial","direction":"input","carries":{"stated":[["hd",false],["uhd",false],["uhd_hdr",false],["uhd_120",false],["stereo",true],["surround",true],["lossless",false],["atmos",false]]}},{"id":5,"name":"Phono","connector":"rca","direction":"input","carries":{"stated":[["hd",false],["uhd",false],["uhd_hdr",false],["uhd_120",false],["stereo",true],["surround",false],["lossless",false],["atmos",false]]}},{"id":6,"name":"HDMI out","connector":"hdmi","direction":"output","carries":{"stated":[["hd",true],["uhd",false],["uhd_hdr",false],["uhd_120",false],["stereo",true],["surround",true],["lossless",true],["atmos",false]]}}],"is_out_of_reach":false},{"id":7,"name":"Television","kind":"television","sends":{"stated":[["hd",false],["uhd",false],["uhd_hdr",false],["uhd_120",false],["stereo",true],["lossless",false],["atmos",false]]},"plays":{"stated":[["hd",true],["uhd",true],["uhd_hdr",true],["uhd_120",true],["stereo",true],["surround",false],["lossless",false],["atmos",false]]},"ports":[{"id":1,"name":"HDMI 1","connector":"hdmi","direction":"input","carries":{"stated":[["hd",true],["uhd",true],["uhd_hdr",true],["uhd_120",true],["stereo",true],["surround",true],["lossless",true],["atmos",true]]}},{"id":2,"name":"HDMI 2","connector":"hdmi","direction":"input","carries":{"stated":[["hd",true],["uhd",true],["uhd_hdr",true],["uhd_120",false],["stereo",true],["surround",true],["lossless",true],["atmos",true]]},"return_channel":{"stated":[["hd",false],["uhd",false],["uhd_hdr",false],["uhd_120",false],["stereo",true],["surround",true],["lossless",false],["atmos",false]]}},{"id":3,"name":"HDMI 3","connector":"hdmi","direction":"input","carries":{"stated":[["hd",true],["uhd_hdr",false],["uhd_120",false],["stereo",true],["surround",true],["lossless",true],["atmos",false]]}},{"id":4,"name":"Optical out","connector":"optical","direction":"output","carries":{"stated":[["hd",false],["uhd",false],["uhd_hdr",false],["uhd_120",false],["stereo",true],["surround",true],["lossless",false],["atmos",false]]}}],"is_out_of_reach":false},{"id":8,"name":"Projector","kind":"projector","sends":{"stated":[["hd",false],["uhd",false],["uhd_hdr",false],["uhd_120",false],["stereo",false],["surround",false],["lossless",false],["atmos",false]]},"plays":{"stated":[["hd",true],["uhd",true],["uhd_hdr",true],["uhd_120",false],["stereo",false],["surround",false],["lossless",false],["atmos",false]]},"ports":[{"id":1,"name":"HDMI","connector":"hdmi","direction":"input","carries":{"stated":[["hd",true],["uhd",true],["uhd_hdr",true],["uhd_120",false],["stereo",false],["surround",false],["lossless",false],["atmos",false]]}}],"is_out_of_reach":true}],"cables":[{"id":1,"name":"In-wall HDMI","connector":"hdmi","carries":{"stated":[["hd",true],["uhd",true],["uhd_hdr",true],["uhd_120",false],["stereo",true],["surround",true],["lossless",true],["atmos",true]]},"input_pin":{"device":8,"port":1}},{"id":2,"name":"Ultra HDMI","connector":"hdmi","carries":{"stated":[["hd",true],["uhd",true],["uhd_hdr",true],["uhd_120",true],["stereo",true],["surround",true],["lossless",true],["atmos",true]]}},{"id":3,"name":"Braided HDMI","connector":"hdmi","carries":{"stated":[["hd",true],["uhd",true],["uhd_hdr",true],["uhd_120",false],["stereo",true],["surround",true],["lossless",true],["atmos",true]]}},{"id":4,"name":"Flat HDMI","connector":"hdmi","carries":{"stated":[["hd",true],["uhd",true],["uhd_hdr",true],["uhd_120",false],["stereo",true],["surround",true],["lossless",true],["atmos",true]]}},{"id":5,"name":"Mystery HDMI","connector":"hdmi","carries":{"stated":[["hd",true],["stereo",true],["surround",true],["lossless",true]]}},{"id":6,"name":"Optical lead","connector":"optical","carries":{"stated":[["hd",false],["uhd",false],["uhd_hdr",false],["uhd_120",false],["stereo",true],["surround",true],["lossless",false],["atmos",false]]}},{"id":7,"name":"Coaxial lead","connector":"coaxial","carries":{"stated":[["hd",false],["uhd",false],["uhd_hdr",false],["uhd_120",false],["stereo",true],["surround",true],["lossless",false],["atmos",false]]}},{"id":8,"name":"RCA pair","connector":"rca","carries":{"stated":[["hd",false],["uhd",false],["uhd_hdr",false],["uhd_120",false],["stereo",true],["surround",false],["lossless",false],["atmos",false]]}}],"activities":[{"id":1,"name":"Film night","source":1,"picture":"uhd_hdr","screens":[8,7],"sound":"surround","speakers":[6]},{"id":2,"name":"Gaming","source":2,"picture":"uhd_120","screens":[7],"sound":"surround","speakers":[6]},{"id":3,"name":"Series","source":3,"picture":"uhd_hdr","screens":[7],"sound":"stereo","speakers":[6]},{"id":4,"name":"Live sport","source":4,"picture":"hd","screens":[7],"sound":"stereo","speakers":[6]},{"id":5,"name":"Records","source":5,"picture":"hd","screens":[],"sound":"stereo","speakers":[6]}]}
