{"name":"Phở Run","draft":{"version":"1.1","setup":{"statuses":[["own_code","on"]],"audiences":[],"statements":[["own_code",{"source":"Code review","practices":[{"kind":"gameplay","purpose":"features","partner":{"name":"Carp Networks","is_abroad":false}}]}]]},"answers":[[{"collects":"real_name"},false],[{"collects":"email"},false],[{"collects":"phone"},false],[{"collects":"player_id"},false],[{"collects":"friends"},false],[{"collects":"rough_location"},false],[{"collects":"precise_location"},false],[{"collects":"ad_id"},false],[{"collects":"device_id"},false],[{"collects":"gameplay"},true],[{"collects":"ad_activity"},false],[{"collects":"purchases"},false],[{"collects":"crashes"},false],[{"shares":"real_name"},false],[{"shares":"email"},false],[{"shares":"phone"},false],[{"shares":"player_id"},false],[{"shares":"friends"},false],[{"shares":"rough_location"},false],[{"shares":"precise_location"},false],[{"shares":"ad_id"},false],[{"shares":"device_id"},false],[{"shares":"gameplay"},true],[{"shares":"ad_activity"},false],[{"shares":"purchases"},false],[{"shares":"crashes"},false],["collects_from_children",true],["targets_minors",false],["targets_europe",false],["leaves_vietnam",false]]},"releases":[{"game_name":"Phở Run","version":"1.0","date":"2027-03-01","setup":{"statuses":[["own_code","on"]],"audiences":[],"statements":[["own_code",{"source":"Code review","practices":[{"kind":"gameplay","purpose":"features","partner":{"name":"Carp Networks","is_abroad":false}}]}]]},"flows":[{"feature":"own_code","practice":{"kind":"gameplay","purpose":"features","partner":{"name":"Carp Networks","is_abroad":false}},"audiences":["vn_child","vn_teen","vn_adult","eu_child","eu_teen","eu_adult","us_child","us_teen","us_adult","other_child","other_teen","other_adult"]}],"answers":[[{"collects":"real_name"},false],[{"collects":"email"},false],[{"collects":"phone"},false],[{"collects":"player_id"},false],[{"collects":"friends"},false],[{"collects":"rough_location"},false],[{"collects":"precise_location"},false],[{"collects":"ad_id"},false],[{"collects":"device_id"},false],[{"collects":"gameplay"},true],[{"collects":"ad_activity"},false],[{"collects":"purchases"},false],[{"collects":"crashes"},false],[{"shares":"real_name"},false],[{"shares":"email"},false],[{"shares":"phone"},false],[{"shares":"player_id"},false],[{"shares":"friends"},false],[{"shares":"rough_location"},false],[{"shares":"precise_location"},false],[{"shares":"ad_id"},false],[{"shares":"device_id"},false],[{"shares":"gameplay"},true],[{"shares":"ad_activity"},false],[{"shares":"purchases"},false],[{"shares":"crashes"},false],["collects_from_children",true],["targets_minors",false],["targets_europe",false],["leaves_vietnam",false]]}]}