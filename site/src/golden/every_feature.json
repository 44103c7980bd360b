{"name":"Everything","draft":{"version":"1.1","setup":{"statuses":[["sen","on"],["ca_chep","on"],["cho_noi","on"],["sao_la","on"],["tre","on"],["dom_dom","on"],["la_ban","on"],["suong_mu","on"],["cong_lang","on"],["ban_be","on"],["khach","on"],["own_code","on"]],"audiences":[["sen",["vn_teen"]],["sen_personalized",["vn_teen"]],["ca_chep",["vn_teen"]],["ca_chep_spenders",["vn_teen"]],["cho_noi",["vn_teen"]],["cho_noi_nearby",["vn_teen"]],["cho_noi_open_bidding",["vn_teen"]],["sao_la",["vn_teen"]],["tre",["vn_teen"]],["tre_revenue",["vn_teen"]],["tre_benchmarks",["vn_teen"]],["dom_dom",["vn_teen"]],["dom_dom_accounts",["vn_teen"]],["la_ban",["vn_teen"]],["la_ban_lookalikes",["vn_teen"]],["suong_mu",["vn_teen"]],["cong_lang",["vn_teen"]],["cong_lang_sms",["vn_teen"]],["ban_be",["vn_teen"]],["ban_be_leaderboard",["vn_teen"]],["khach",["vn_teen"]],["khach_cloud_saves",["vn_teen"]],["own_code",["vn_teen"]]],"statements":[["cho_noi_open_bidding",{"source":"An email","practices":[{"kind":"gameplay","purpose":"analytics","partner":{"name":"Fog Ltd","is_abroad":true}}]}],["sao_la",{"source":"An email","practices":[{"kind":"gameplay","purpose":"analytics","partner":{"name":"Fog Ltd","is_abroad":true}}]}],["suong_mu",{"source":"An email","practices":[{"kind":"gameplay","purpose":"analytics","partner":{"name":"Fog Ltd","is_abroad":true}}]}],["own_code",{"source":"An email","practices":[{"kind":"gameplay","purpose":"analytics","partner":{"name":"Fog Ltd","is_abroad":true}}]}]]},"answers":[[{"collects":"real_name"},true],[{"collects":"email"},true],[{"collects":"phone"},true],[{"collects":"player_id"},true],[{"collects":"friends"},true],[{"collects":"rough_location"},true],[{"collects":"precise_location"},true],[{"collects":"ad_id"},true],[{"collects":"device_id"},true],[{"collects":"gameplay"},true],[{"collects":"ad_activity"},true],[{"collects":"purchases"},true],[{"collects":"crashes"},true],[{"shares":"real_name"},false],[{"shares":"email"},false],[{"shares":"phone"},true],[{"shares":"player_id"},true],[{"shares":"friends"},false],[{"shares":"rough_location"},true],[{"shares":"precise_location"},true],[{"shares":"ad_id"},true],[{"shares":"device_id"},false],[{"shares":"gameplay"},true],[{"shares":"ad_activity"},true],[{"shares":"purchases"},true],[{"shares":"crashes"},false],["collects_from_children",false],["targets_minors",true],["targets_europe",false],["leaves_vietnam",true]]},"releases":[{"game_name":"Everything","version":"1.0","date":"2027-01-08","setup":{"statuses":[["sen","on"],["ca_chep","on"],["cho_noi","on"],["sao_la","on"],["tre","on"],["dom_dom","on"],["la_ban","on"],["suong_mu","on"],["cong_lang","on"],["ban_be","on"],["khach","on"],["own_code","on"]],"audiences":[["sen",["vn_teen"]],["sen_personalized",["vn_teen"]],["ca_chep",["vn_teen"]],["ca_chep_spenders",["vn_teen"]],["cho_noi",["vn_teen"]],["cho_noi_nearby",["vn_teen"]],["cho_noi_open_bidding",["vn_teen"]],["sao_la",["vn_teen"]],["tre",["vn_teen"]],["tre_revenue",["vn_teen"]],["tre_benchmarks",["vn_teen"]],["dom_dom",["vn_teen"]],["dom_dom_accounts",["vn_teen"]],["la_ban",["vn_teen"]],["la_ban_lookalikes",["vn_teen"]],["suong_mu",["vn_teen"]],["cong_lang",["vn_teen"]],["cong_lang_sms",["vn_teen"]],["ban_be",["vn_teen"]],["ban_be_leaderboard",["vn_teen"]],["khach",["vn_teen"]],["khach_cloud_saves",["vn_teen"]],["own_code",["vn_teen"]]],"statements":[["cho_noi_open_bidding",{"source":"An email","practices":[{"kind":"gameplay","purpose":"analytics","partner":{"name":"Fog Ltd","is_abroad":true}}]}],["sao_la",{"source":"An email","practices":[{"kind":"gameplay","purpose":"analytics","partner":{"name":"Fog Ltd","is_abroad":true}}]}],["suong_mu",{"source":"An email","practices":[{"kind":"gameplay","purpose":"analytics","partner":{"name":"Fog Ltd","is_abroad":true}}]}],["own_code",{"source":"An email","practices":[{"kind":"gameplay","purpose":"analytics","partner":{"name":"Fog Ltd","is_abroad":true}}]}]]},"flows":[{"feature":"sen","practice":{"kind":"ad_activity","purpose":"advertising","partner":{"name":"Sen Media","is_abroad":false}},"audiences":["vn_teen"]},{"feature":"sen","practice":{"kind":"rough_location","purpose":"advertising","partner":{"name":"Sen Media","is_abroad":false}},"audiences":["vn_teen"]},{"feature":"sen","practice":{"kind":"device_id","purpose":"security"},"audiences":["vn_teen"]},{"feature":"sen_personalized","practice":{"kind":"ad_id","purpose":"targeting","partner":{"name":"Sen Media","is_abroad":false}},"audiences":["vn_teen"]},{"feature":"ca_chep","practice":{"kind":"ad_activity","purpose":"advertising","partner":{"name":"Carp Networks","is_abroad":true}},"audiences":["vn_teen"]},{"feature":"ca_chep","practice":{"kind":"ad_id","purpose":"advertising","partner":{"name":"Carp Networks","is_abroad":true}},"audiences":["vn_teen"]},{"feature":"ca_chep_spenders","practice":{"kind":"purchases","purpose":"targeting","partner":{"name":"Carp Networks","is_abroad":true}},"audiences":["vn_teen"]},{"feature":"cho_noi","practice":{"kind":"ad_id","purpose":"advertising","partner":{"name":"Floating Market","is_abroad":true}},"audiences":["vn_teen"]},{"feature":"cho_noi","practice":{"kind":"rough_location","purpose":"advertising","partner":{"name":"Sen Media","is_abroad":false}},"audiences":["vn_teen"]},{"feature":"cho_noi_nearby","practice":{"kind":"precise_location","purpose":"targeting","partner":{"name":"Paper Kite Data","is_abroad":true}},"audiences":["vn_teen"]},{"feature":"cho_noi_open_bidding","practice":{"kind":"gameplay","purpose":"analytics","partner":{"name":"Fog Ltd","is_abroad":true}},"audiences":["vn_teen"]},{"feature":"sao_la","practice":{"kind":"gameplay","purpose":"analytics","partner":{"name":"Fog Ltd","is_abroad":true}},"audiences":["vn_teen"]},{"feature":"tre","practice":{"kind":"gameplay","purpose":"analytics"},"audiences":["vn_teen"]},{"feature":"tre","practice":{"kind":"device_id","purpose":"analytics"},"audiences":["vn_teen"]},{"feature":"tre_revenue","practice":{"kind":"purchases","purpose":"analytics"},"audiences":["vn_teen"]},{"feature":"tre_benchmarks","practice":{"kind":"gameplay","purpose":"analytics","partner":{"name":"Tre Labs","is_abroad":false}},"audiences":["vn_teen"]},{"feature":"dom_dom","practice":{"kind":"crashes","purpose":"analytics"},"audiences":["vn_teen"]},{"feature":"dom_dom","practice":{"kind":"device_id","purpose":"analytics"},"audiences":["vn_teen"]},{"feature":"dom_dom_accounts","practice":{"kind":"player_id","purpose":"analytics"},"audiences":["vn_teen"]},{"feature":"la_ban","practice":{"kind":"ad_id","purpose":"analytics","partner":{"name":"Needle North","is_abroad":true}},"audiences":["vn_teen"]},{"feature":"la_ban","practice":{"kind":"device_id","purpose":"security"},"audiences":["vn_teen"]},{"feature":"la_ban_lookalikes","practice":{"kind":"purchases","purpose":"targeting","partner":{"name":"Needle North","is_abroad":true}},"audiences":["vn_teen"]},{"feature":"suong_mu","practice":{"kind":"gameplay","purpose":"analytics","partner":{"name":"Fog Ltd","is_abroad":true}},"audiences":["vn_teen"]},{"feature":"cong_lang","practice":{"kind":"email","purpose":"accounts"},"audiences":["vn_teen"]},{"feature":"cong_lang","practice":{"kind":"player_id","purpose":"accounts"},"audiences":["vn_teen"]},{"feature":"cong_lang_sms","practice":{"kind":"phone","purpose":"accounts","partner":{"name":"Bồ Câu SMS","is_abroad":false}},"audiences":["vn_teen"]},{"feature":"ban_be","practice":{"kind":"real_name","purpose":"accounts"},"audiences":["vn_teen"]},{"feature":"ban_be","practice":{"kind":"player_id","purpose":"accounts","partner":{"name":"Bạn Bè Social","is_abroad":false}},"audiences":["vn_teen"]},{"feature":"ban_be_leaderboard","practice":{"kind":"friends","purpose":"features"},"audiences":["vn_teen"]},{"feature":"ban_be_leaderboard","practice":{"kind":"gameplay","purpose":"features","partner":{"name":"Bạn Bè Social","is_abroad":false}},"audiences":["vn_teen"]},{"feature":"khach","practice":{"kind":"player_id","purpose":"accounts"},"audiences":["vn_teen"]},{"feature":"khach","practice":{"kind":"device_id","purpose":"accounts"},"audiences":["vn_teen"]},{"feature":"khach_cloud_saves","practice":{"kind":"gameplay","purpose":"features"},"audiences":["vn_teen"]},{"feature":"own_code","practice":{"kind":"gameplay","purpose":"analytics","partner":{"name":"Fog Ltd","is_abroad":true}},"audiences":["vn_teen"]}],"answers":[[{"collects":"real_name"},true],[{"collects":"email"},true],[{"collects":"phone"},true],[{"collects":"player_id"},true],[{"collects":"friends"},true],[{"collects":"rough_location"},true],[{"collects":"precise_location"},true],[{"collects":"ad_id"},true],[{"collects":"device_id"},true],[{"collects":"gameplay"},true],[{"collects":"ad_activity"},true],[{"collects":"purchases"},true],[{"collects":"crashes"},true],[{"shares":"real_name"},false],[{"shares":"email"},false],[{"shares":"phone"},true],[{"shares":"player_id"},true],[{"shares":"friends"},false],[{"shares":"rough_location"},true],[{"shares":"precise_location"},true],[{"shares":"ad_id"},true],[{"shares":"device_id"},false],[{"shares":"gameplay"},true],[{"shares":"ad_activity"},true],[{"shares":"purchases"},true],[{"shares":"crashes"},false],["collects_from_children",false],["targets_minors",true],["targets_europe",false],["leaves_vietnam",true]]}]}