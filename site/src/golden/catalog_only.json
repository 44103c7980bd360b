{"name":"Bánh Mì Dash","draft":{"version":"1.6","setup":{"statuses":[["sen","on"],["tre","on"],["ca_chep","off"],["dom_dom","on"],["cho_noi","on"],["cong_lang","on"],["suong_mu","on"]],"audiences":[["sen",["vn_teen","vn_adult","eu_teen","eu_adult","us_teen","us_adult","other_teen","other_adult"]],["sen_personalized",["vn_adult","us_adult","other_adult"]],["ca_chep",["vn_teen","vn_adult","eu_teen","eu_adult","us_teen","us_adult","other_teen","other_adult"]],["cho_noi",["vn_teen","vn_adult","eu_teen","eu_adult","us_teen","us_adult","other_teen","other_adult"]],["cho_noi_nearby",["vn_adult"]]],"statements":[["suong_mu",{"source":"Their email","practices":[],"collects_nothing":true}]]},"answers":[[{"collects":"real_name"},false],[{"collects":"email"},true],[{"collects":"phone"},false],[{"collects":"player_id"},true],[{"collects":"friends"},false],[{"collects":"rough_location"},true],[{"collects":"precise_location"},true],[{"collects":"ad_id"},true],[{"collects":"device_id"},true],[{"collects":"gameplay"},true],[{"collects":"ad_activity"},true],[{"collects":"purchases"},false],[{"collects":"crashes"},true],[{"shares":"real_name"},false],[{"shares":"email"},false],[{"shares":"phone"},false],[{"shares":"player_id"},false],[{"shares":"friends"},false],[{"shares":"rough_location"},true],[{"shares":"precise_location"},true],[{"shares":"ad_id"},true],[{"shares":"device_id"},false],[{"shares":"gameplay"},false],[{"shares":"ad_activity"},true],[{"shares":"purchases"},false],[{"shares":"crashes"},false],["collects_from_children",true],["targets_minors",false],["targets_europe",false],["leaves_vietnam",true]]},"releases":[{"game_name":"Bánh Mì Dash","version":"1.3","date":"2026-10-15","setup":{"statuses":[["sen","on"],["tre","on"]],"audiences":[["sen",["vn_teen","vn_adult","eu_teen","eu_adult","us_teen","us_adult","other_teen","other_adult"]]],"statements":[]},"flows":[{"feature":"sen","practice":{"kind":"ad_activity","purpose":"advertising","partner":{"name":"Sen Media","is_abroad":false}},"audiences":["vn_teen","vn_adult","eu_teen","eu_adult","us_teen","us_adult","other_teen","other_adult"]},{"feature":"sen","practice":{"kind":"rough_location","purpose":"advertising","partner":{"name":"Sen Media","is_abroad":false}},"audiences":["vn_teen","vn_adult","eu_teen","eu_adult","us_teen","us_adult","other_teen","other_adult"]},{"feature":"sen","practice":{"kind":"device_id","purpose":"security"},"audiences":["vn_teen","vn_adult","eu_teen","eu_adult","us_teen","us_adult","other_teen","other_adult"]},{"feature":"tre","practice":{"kind":"gameplay","purpose":"analytics"},"audiences":["vn_child","vn_teen","vn_adult","eu_child","eu_teen","eu_adult","us_child","us_teen","us_adult","other_child","other_teen","other_adult"]},{"feature":"tre","practice":{"kind":"device_id","purpose":"analytics"},"audiences":["vn_child","vn_teen","vn_adult","eu_child","eu_teen","eu_adult","us_child","us_teen","us_adult","other_child","other_teen","other_adult"]}],"answers":[[{"collects":"real_name"},false],[{"collects":"email"},false],[{"collects":"phone"},false],[{"collects":"player_id"},false],[{"collects":"friends"},false],[{"collects":"rough_location"},true],[{"collects":"precise_location"},false],[{"collects":"ad_id"},false],[{"collects":"device_id"},true],[{"collects":"gameplay"},true],[{"collects":"ad_activity"},true],[{"collects":"purchases"},false],[{"collects":"crashes"},false],[{"shares":"real_name"},false],[{"shares":"email"},false],[{"shares":"phone"},false],[{"shares":"player_id"},false],[{"shares":"friends"},false],[{"shares":"rough_location"},true],[{"shares":"precise_location"},false],[{"shares":"ad_id"},false],[{"shares":"device_id"},false],[{"shares":"gameplay"},false],[{"shares":"ad_activity"},true],[{"shares":"purchases"},false],[{"shares":"crashes"},false],["collects_from_children",true],["targets_minors",false],["targets_europe",false],["leaves_vietnam",false]]},{"game_name":"Bánh Mì Dash","version":"1.4","date":"2026-12-03","setup":{"statuses":[["sen","on"],["tre","on"],["ca_chep","on"],["dom_dom","on"]],"audiences":[["sen",["vn_teen","vn_adult","eu_teen","eu_adult","us_teen","us_adult","other_teen","other_adult"]],["sen_personalized",["vn_adult","us_adult","other_adult"]],["ca_chep",["vn_teen","vn_adult","eu_teen","eu_adult","us_teen","us_adult","other_teen","other_adult"]]],"statements":[]},"flows":[{"feature":"sen","practice":{"kind":"ad_activity","purpose":"advertising","partner":{"name":"Sen Media","is_abroad":false}},"audiences":["vn_teen","vn_adult","eu_teen","eu_adult","us_teen","us_adult","other_teen","other_adult"]},{"feature":"sen","practice":{"kind":"rough_location","purpose":"advertising","partner":{"name":"Sen Media","is_abroad":false}},"audiences":["vn_teen","vn_adult","eu_teen","eu_adult","us_teen","us_adult","other_teen","other_adult"]},{"feature":"sen","practice":{"kind":"device_id","purpose":"security"},"audiences":["vn_teen","vn_adult","eu_teen","eu_adult","us_teen","us_adult","other_teen","other_adult"]},{"feature":"sen_personalized","practice":{"kind":"ad_id","purpose":"targeting","partner":{"name":"Sen Media","is_abroad":false}},"audiences":["vn_adult","us_adult","other_adult"]},{"feature":"ca_chep","practice":{"kind":"ad_activity","purpose":"advertising","partner":{"name":"Carp Networks","is_abroad":true}},"audiences":["vn_teen","vn_adult","eu_teen","eu_adult","us_teen","us_adult","other_teen","other_adult"]},{"feature":"ca_chep","practice":{"kind":"ad_id","purpose":"advertising","partner":{"name":"Carp Networks","is_abroad":true}},"audiences":["vn_teen","vn_adult","eu_teen","eu_adult","us_teen","us_adult","other_teen","other_adult"]},{"feature":"tre","practice":{"kind":"gameplay","purpose":"analytics"},"audiences":["vn_child","vn_teen","vn_adult","eu_child","eu_teen","eu_adult","us_child","us_teen","us_adult","other_child","other_teen","other_adult"]},{"feature":"tre","practice":{"kind":"device_id","purpose":"analytics"},"audiences":["vn_child","vn_teen","vn_adult","eu_child","eu_teen","eu_adult","us_child","us_teen","us_adult","other_child","other_teen","other_adult"]},{"feature":"dom_dom","practice":{"kind":"crashes","purpose":"analytics"},"audiences":["vn_child","vn_teen","vn_adult","eu_child","eu_teen","eu_adult","us_child","us_teen","us_adult","other_child","other_teen","other_adult"]},{"feature":"dom_dom","practice":{"kind":"device_id","purpose":"analytics"},"audiences":["vn_child","vn_teen","vn_adult","eu_child","eu_teen","eu_adult","us_child","us_teen","us_adult","other_child","other_teen","other_adult"]}],"answers":[[{"collects":"real_name"},false],[{"collects":"email"},false],[{"collects":"phone"},false],[{"collects":"player_id"},false],[{"collects":"friends"},false],[{"collects":"rough_location"},true],[{"collects":"precise_location"},false],[{"collects":"ad_id"},true],[{"collects":"device_id"},true],[{"collects":"gameplay"},true],[{"collects":"ad_activity"},true],[{"collects":"purchases"},false],[{"collects":"crashes"},true],[{"shares":"real_name"},false],[{"shares":"email"},false],[{"shares":"phone"},false],[{"shares":"player_id"},false],[{"shares":"friends"},false],[{"shares":"rough_location"},true],[{"shares":"precise_location"},false],[{"shares":"ad_id"},true],[{"shares":"device_id"},false],[{"shares":"gameplay"},false],[{"shares":"ad_activity"},true],[{"shares":"purchases"},false],[{"shares":"crashes"},false],["collects_from_children",true],["targets_minors",false],["targets_europe",false],["leaves_vietnam",true]]},{"game_name":"Bánh Mì Dash","version":"1.5","date":"2027-03-01","setup":{"statuses":[["sen","on"],["tre","on"],["ca_chep","off"],["dom_dom","on"],["cho_noi","on"],["cong_lang","on"],["suong_mu","on"]],"audiences":[["sen",["vn_teen","vn_adult","eu_teen","eu_adult","us_teen","us_adult","other_teen","other_adult"]],["sen_personalized",["vn_adult","us_adult","other_adult"]],["ca_chep",["vn_teen","vn_adult","eu_teen","eu_adult","us_teen","us_adult","other_teen","other_adult"]],["cho_noi",["vn_teen","vn_adult","eu_teen","eu_adult","us_teen","us_adult","other_teen","other_adult"]],["cho_noi_nearby",["vn_adult"]]],"statements":[["suong_mu",{"source":"Their email","practices":[],"collects_nothing":true}]]},"flows":[{"feature":"sen","practice":{"kind":"ad_activity","purpose":"advertising","partner":{"name":"Sen Media","is_abroad":false}},"audiences":["vn_teen","vn_adult","eu_teen","eu_adult","us_teen","us_adult","other_teen","other_adult"]},{"feature":"sen","practice":{"kind":"rough_location","purpose":"advertising","partner":{"name":"Sen Media","is_abroad":false}},"audiences":["vn_teen","vn_adult","eu_teen","eu_adult","us_teen","us_adult","other_teen","other_adult"]},{"feature":"sen","practice":{"kind":"device_id","purpose":"security"},"audiences":["vn_teen","vn_adult","eu_teen","eu_adult","us_teen","us_adult","other_teen","other_adult"]},{"feature":"sen_personalized","practice":{"kind":"ad_id","purpose":"targeting","partner":{"name":"Sen Media","is_abroad":false}},"audiences":["vn_adult","us_adult","other_adult"]},{"feature":"cho_noi","practice":{"kind":"ad_id","purpose":"advertising","partner":{"name":"Floating Market","is_abroad":true}},"audiences":["vn_teen","vn_adult","eu_teen","eu_adult","us_teen","us_adult","other_teen","other_adult"]},{"feature":"cho_noi","practice":{"kind":"rough_location","purpose":"advertising","partner":{"name":"Sen Media","is_abroad":false}},"audiences":["vn_teen","vn_adult","eu_teen","eu_adult","us_teen","us_adult","other_teen","other_adult"]},{"feature":"cho_noi_nearby","practice":{"kind":"precise_location","purpose":"targeting","partner":{"name":"Paper Kite Data","is_abroad":true}},"audiences":["vn_adult"]},{"feature":"tre","practice":{"kind":"gameplay","purpose":"analytics"},"audiences":["vn_child","vn_teen","vn_adult","eu_child","eu_teen","eu_adult","us_child","us_teen","us_adult","other_child","other_teen","other_adult"]},{"feature":"tre","practice":{"kind":"device_id","purpose":"analytics"},"audiences":["vn_child","vn_teen","vn_adult","eu_child","eu_teen","eu_adult","us_child","us_teen","us_adult","other_child","other_teen","other_adult"]},{"feature":"dom_dom","practice":{"kind":"crashes","purpose":"analytics"},"audiences":["vn_child","vn_teen","vn_adult","eu_child","eu_teen","eu_adult","us_child","us_teen","us_adult","other_child","other_teen","other_adult"]},{"feature":"dom_dom","practice":{"kind":"device_id","purpose":"analytics"},"audiences":["vn_child","vn_teen","vn_adult","eu_child","eu_teen","eu_adult","us_child","us_teen","us_adult","other_child","other_teen","other_adult"]},{"feature":"cong_lang","practice":{"kind":"email","purpose":"accounts"},"audiences":["vn_child","vn_teen","vn_adult","eu_child","eu_teen","eu_adult","us_child","us_teen","us_adult","other_child","other_teen","other_adult"]},{"feature":"cong_lang","practice":{"kind":"player_id","purpose":"accounts"},"audiences":["vn_child","vn_teen","vn_adult","eu_child","eu_teen","eu_adult","us_child","us_teen","us_adult","other_child","other_teen","other_adult"]}],"answers":[[{"collects":"real_name"},false],[{"collects":"email"},true],[{"collects":"phone"},false],[{"collects":"player_id"},true],[{"collects":"friends"},false],[{"collects":"rough_location"},true],[{"collects":"precise_location"},true],[{"collects":"ad_id"},true],[{"collects":"device_id"},true],[{"collects":"gameplay"},true],[{"collects":"ad_activity"},true],[{"collects":"purchases"},false],[{"collects":"crashes"},true],[{"shares":"real_name"},false],[{"shares":"email"},false],[{"shares":"phone"},false],[{"shares":"player_id"},false],[{"shares":"friends"},false],[{"shares":"rough_location"},true],[{"shares":"precise_location"},true],[{"shares":"ad_id"},true],[{"shares":"device_id"},false],[{"shares":"gameplay"},false],[{"shares":"ad_activity"},true],[{"shares":"purchases"},false],[{"shares":"crashes"},false],["collects_from_children",true],["targets_minors",false],["targets_europe",false],["leaves_vietnam",true]]}]}