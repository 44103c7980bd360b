{"name":"Kites","draft":{"version":"1.1","setup":{"stet_version":2,"statuses":[["sen","on"],["own_code","on"]],"audiences":[],"statements":[["own_code",{"source":"Code review","practices":[{"kind":"ad_activity","purpose":"advertising","partner":{"name":"Sen  Media","is_abroad":false}}],"collects_nothing":false}]],"added":[],"next_id":1},"answers":[[{"collects":"real_name"},false],[{"collects":"email"},false],[{"collects":"phone"},false],[{"collects":"player_id"},false],[{"collects":"friends"},false],[{"collects":"rough_location"},true],[{"collects":"precise_location"},false],[{"collects":"ad_id"},false],[{"collects":"device_id"},true],[{"collects":"gameplay"},false],[{"collects":"ad_activity"},true],[{"collects":"purchases"},false],[{"collects":"crashes"},false],[{"shares":"real_name"},false],[{"shares":"email"},false],[{"shares":"phone"},false],[{"shares":"player_id"},false],[{"shares":"friends"},false],[{"shares":"rough_location"},true],[{"shares":"precise_location"},false],[{"shares":"ad_id"},false],[{"shares":"device_id"},false],[{"shares":"gameplay"},false],[{"shares":"ad_activity"},true],[{"shares":"purchases"},false],[{"shares":"crashes"},false],["collects_from_children",true],["targets_minors",false],["targets_europe",false],["leaves_vietnam",false]]},"releases":[{"game_name":"Kites","version":"1.0","date":"2027-03-01","setup":{"stet_version":2,"statuses":[["sen","on"],["own_code","on"]],"audiences":[],"statements":[["own_code",{"source":"Code review","practices":[{"kind":"ad_activity","purpose":"advertising","partner":{"name":"Sen  Media","is_abroad":false}}],"collects_nothing":false}]],"added":[],"next_id":1},"flows":[{"stet_version":2,"feature":"sen","practice":{"kind":"ad_activity","purpose":"advertising","partner":{"name":"Sen Media","is_abroad":false}},"audiences":["vn_child","vn_teen","vn_adult","eu_child","eu_teen","eu_adult","us_child","us_teen","us_adult","other_child","other_teen","other_adult"]},{"stet_version":2,"feature":"sen","practice":{"kind":"rough_location","purpose":"advertising","partner":{"name":"Sen Media","is_abroad":false}},"audiences":["vn_child","vn_teen","vn_adult","eu_child","eu_teen","eu_adult","us_child","us_teen","us_adult","other_child","other_teen","other_adult"]},{"stet_version":2,"feature":"sen","practice":{"kind":"device_id","purpose":"security"},"audiences":["vn_child","vn_teen","vn_adult","eu_child","eu_teen","eu_adult","us_child","us_teen","us_adult","other_child","other_teen","other_adult"]},{"stet_version":2,"feature":"own_code","practice":{"kind":"ad_activity","purpose":"advertising","partner":{"name":"Sen  Media","is_abroad":false}},"audiences":["vn_child","vn_teen","vn_adult","eu_child","eu_teen","eu_adult","us_child","us_teen","us_adult","other_child","other_teen","other_adult"]}],"answers":[[{"collects":"real_name"},false],[{"collects":"email"},false],[{"collects":"phone"},false],[{"collects":"player_id"},false],[{"collects":"friends"},false],[{"collects":"rough_location"},true],[{"collects":"precise_location"},false],[{"collects":"ad_id"},false],[{"collects":"device_id"},true],[{"collects":"gameplay"},false],[{"collects":"ad_activity"},true],[{"collects":"purchases"},false],[{"collects":"crashes"},false],[{"shares":"real_name"},false],[{"shares":"email"},false],[{"shares":"phone"},false],[{"shares":"player_id"},false],[{"shares":"friends"},false],[{"shares":"rough_location"},true],[{"shares":"precise_location"},false],[{"shares":"ad_id"},false],[{"shares":"device_id"},false],[{"shares":"gameplay"},false],[{"shares":"ad_activity"},true],[{"shares":"purchases"},false],[{"shares":"crashes"},false],["collects_from_children",true],["targets_minors",false],["targets_europe",false],["leaves_vietnam",false]]}]}