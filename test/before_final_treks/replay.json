{"effect":{"deaths_avoided":17,"worth_gained":1835000},"aid_effect":{"deaths_avoided":0,"worth_gained":0},"with_preparations":{"wintered_in":2,"preparations":{"animals_sold":0,"sale_income":0,"hay_bought_kg":0,"hay_cost":0,"hay_sold_kg":0,"hay_income":0,"pasture_request":{"district":2,"trek_cost":800000,"status":"granted"}},"aid_kg":0,"animals":{"opening":200,"sold":0,"died":132,"born":0,"closing":68},"closing":{"animals":68,"hay_kg":0,"cash":1540000},"worth":11740000,"weeks":[{"week":1,"weather":{"celsius":-20,"snow_cm":1,"has_ice_crust":false},"herd":{"grazed_kg":1784,"hay_fed_kg":216,"condition":71,"died":0,"animals":200}},{"week":2,"weather":{"celsius":-17,"snow_cm":5,"has_ice_crust":false},"herd":{"grazed_kg":1566,"hay_fed_kg":434,"condition":72,"died":0,"animals":200}},{"week":3,"weather":{"celsius":-26,"snow_cm":12,"has_ice_crust":false},"herd":{"grazed_kg":1189,"hay_fed_kg":350,"condition":68,"died":0,"animals":200}},{"week":4,"weather":{"celsius":-22,"snow_cm":10,"has_ice_crust":false},"herd":{"grazed_kg":1328,"hay_fed_kg":0,"condition":63,"died":0,"animals":200}},{"week":5,"weather":{"celsius":-22,"snow_cm":17,"has_ice_crust":true},"herd":{"grazed_kg":463,"hay_fed_kg":0,"condition":53,"died":0,"animals":200}},{"week":6,"weather":{"celsius":-25,"snow_cm":14,"has_ice_crust":true},"herd":{"grazed_kg":589,"hay_fed_kg":0,"condition":43,"died":0,"animals":200}},{"week":7,"weather":{"celsius":-27,"snow_cm":13,"has_ice_crust":true},"herd":{"grazed_kg":640,"hay_fed_kg":0,"condition":34,"died":3,"animals":197}},{"week":8,"weather":{"celsius":-24,"snow_cm":12,"has_ice_crust":true},"herd":{"grazed_kg":714,"hay_fed_kg":0,"condition":25,"died":8,"animals":189}},{"week":9,"weather":{"celsius":-30,"snow_cm":11,"has_ice_crust":false},"herd":{"grazed_kg":1559,"hay_fed_kg":0,"condition":21,"died":9,"animals":180}},{"week":10,"weather":{"celsius":-19,"snow_cm":11,"has_ice_crust":false},"herd":{"grazed_kg":1587,"hay_fed_kg":0,"condition":19,"died":10,"animals":170}},{"week":11,"weather":{"celsius":-17,"snow_cm":13,"has_ice_crust":false},"herd":{"grazed_kg":1473,"hay_fed_kg":0,"condition":17,"died":10,"animals":160}},{"week":12,"weather":{"celsius":-18,"snow_cm":18,"has_ice_crust":false},"herd":{"grazed_kg":1145,"hay_fed_kg":0,"condition":13,"died":11,"animals":149}},{"week":13,"weather":{"celsius":-14,"snow_cm":17,"has_ice_crust":false},"herd":{"grazed_kg":1285,"hay_fed_kg":0,"condition":11,"died":11,"animals":138}},{"week":14,"weather":{"celsius":-10,"snow_cm":18,"has_ice_crust":false},"herd":{"grazed_kg":1278,"hay_fed_kg":0,"condition":10,"died":11,"animals":127}},{"week":15,"weather":{"celsius":-12,"snow_cm":23,"has_ice_crust":false},"herd":{"grazed_kg":926,"hay_fed_kg":0,"condition":6,"died":11,"animals":116}},{"week":16,"weather":{"celsius":-11,"snow_cm":30,"has_ice_crust":false},"herd":{"grazed_kg":335,"hay_fed_kg":0,"condition":0,"died":12,"animals":104}},{"week":17,"weather":{"celsius":-10,"snow_cm":31,"has_ice_crust":false},"herd":{"grazed_kg":284,"hay_fed_kg":0,"condition":0,"died":11,"animals":93}},{"week":18,"weather":{"celsius":-2,"snow_cm":22,"has_ice_crust":false},"herd":{"grazed_kg":930,"hay_fed_kg":0,"condition":1,"died":10,"animals":83}},{"week":19,"weather":{"celsius":2,"snow_cm":11,"has_ice_crust":false},"herd":{"grazed_kg":830,"hay_fed_kg":0,"condition":2,"died":8,"animals":75}},{"week":20,"weather":{"celsius":-1,"snow_cm":14,"has_ice_crust":false},"herd":{"grazed_kg":750,"hay_fed_kg":0,"condition":3,"died":7,"animals":68}}]},"without_preparations":{"wintered_in":1,"preparations":{"animals_sold":0,"sale_income":0,"hay_bought_kg":0,"hay_cost":0,"hay_sold_kg":0,"hay_income":0},"aid_kg":0,"animals":{"opening":200,"sold":0,"died":149,"born":0,"closing":51},"closing":{"animals":51,"hay_kg":0,"cash":2255000},"worth":9905000,"weeks":[{"week":1,"weather":{"celsius":-21,"snow_cm":11,"has_ice_crust":false},"herd":{"grazed_kg":2000,"hay_fed_kg":0,"condition":81,"died":0,"animals":200}},{"week":2,"weather":{"celsius":-19,"snow_cm":18,"has_ice_crust":false},"herd":{"grazed_kg":1791,"hay_fed_kg":209,"condition":82,"died":0,"animals":200}},{"week":3,"weather":{"celsius":-17,"snow_cm":26,"has_ice_crust":false},"herd":{"grazed_kg":882,"hay_fed_kg":791,"condition":79,"died":0,"animals":200}},{"week":4,"weather":{"celsius":-20,"snow_cm":31,"has_ice_crust":false},"herd":{"grazed_kg":293,"hay_fed_kg":0,"condition":68,"died":0,"animals":200}},{"week":5,"weather":{"celsius":-26,"snow_cm":32,"has_ice_crust":false},"herd":{"grazed_kg":177,"hay_fed_kg":0,"condition":56,"died":0,"animals":200}},{"week":6,"weather":{"celsius":-24,"snow_cm":30,"has_ice_crust":false},"herd":{"grazed_kg":472,"hay_fed_kg":0,"condition":46,"died":0,"animals":200}},{"week":7,"weather":{"celsius":-26,"snow_cm":37,"has_ice_crust":false},"herd":{"grazed_kg":0,"hay_fed_kg":0,"condition":33,"died":4,"animals":196}},{"week":8,"weather":{"celsius":-27,"snow_cm":41,"has_ice_crust":false},"herd":{"grazed_kg":0,"hay_fed_kg":0,"condition":20,"died":10,"animals":186}},{"week":9,"weather":{"celsius":-21,"snow_cm":44,"has_ice_crust":false},"herd":{"grazed_kg":0,"hay_fed_kg":0,"condition":7,"died":16,"animals":170}},{"week":10,"weather":{"celsius":-20,"snow_cm":38,"has_ice_crust":false},"herd":{"grazed_kg":0,"hay_fed_kg":0,"condition":0,"died":17,"animals":153}},{"week":11,"weather":{"celsius":-25,"snow_cm":33,"has_ice_crust":false},"herd":{"grazed_kg":61,"hay_fed_kg":0,"condition":0,"died":16,"animals":137}},{"week":12,"weather":{"celsius":-19,"snow_cm":32,"has_ice_crust":false},"herd":{"grazed_kg":263,"hay_fed_kg":0,"condition":0,"died":14,"animals":123}},{"week":13,"weather":{"celsius":-22,"snow_cm":35,"has_ice_crust":false},"herd":{"grazed_kg":0,"hay_fed_kg":0,"condition":0,"died":13,"animals":110}},{"week":14,"weather":{"celsius":-17,"snow_cm":38,"has_ice_crust":false},"herd":{"grazed_kg":0,"hay_fed_kg":0,"condition":0,"died":11,"animals":99}},{"week":15,"weather":{"celsius":-11,"snow_cm":42,"has_ice_crust":false},"herd":{"grazed_kg":0,"hay_fed_kg":0,"condition":0,"died":10,"animals":89}},{"week":16,"weather":{"celsius":-7,"snow_cm":44,"has_ice_crust":false},"herd":{"grazed_kg":0,"hay_fed_kg":0,"condition":0,"died":9,"animals":80}},{"week":17,"weather":{"celsius":-6,"snow_cm":41,"has_ice_crust":false},"herd":{"grazed_kg":0,"hay_fed_kg":0,"condition":0,"died":8,"animals":72}},{"week":18,"weather":{"celsius":-5,"snow_cm":35,"has_ice_crust":false},"herd":{"grazed_kg":0,"hay_fed_kg":0,"condition":0,"died":8,"animals":64}},{"week":19,"weather":{"celsius":-6,"snow_cm":30,"has_ice_crust":false},"herd":{"grazed_kg":640,"hay_fed_kg":0,"condition":1,"died":7,"animals":57}},{"week":20,"weather":{"celsius":0,"snow_cm":21,"has_ice_crust":false},"herd":{"grazed_kg":570,"hay_fed_kg":0,"condition":2,"died":6,"animals":51}}]},"without_aid":{"wintered_in":2,"preparations":{"animals_sold":0,"sale_income":0,"hay_bought_kg":0,"hay_cost":0,"hay_sold_kg":0,"hay_income":0,"pasture_request":{"district":2,"trek_cost":800000,"status":"granted"}},"aid_kg":0,"animals":{"opening":200,"sold":0,"died":132,"born":0,"closing":68},"closing":{"animals":68,"hay_kg":0,"cash":1540000},"worth":11740000,"weeks":[{"week":1,"weather":{"celsius":-20,"snow_cm":1,"has_ice_crust":false},"herd":{"grazed_kg":1784,"hay_fed_kg":216,"condition":71,"died":0,"animals":200}},{"week":2,"weather":{"celsius":-17,"snow_cm":5,"has_ice_crust":false},"herd":{"grazed_kg":1566,"hay_fed_kg":434,"condition":72,"died":0,"animals":200}},{"week":3,"weather":{"celsius":-26,"snow_cm":12,"has_ice_crust":false},"herd":{"grazed_kg":1189,"hay_fed_kg":350,"condition":68,"died":0,"animals":200}},{"week":4,"weather":{"celsius":-22,"snow_cm":10,"has_ice_crust":false},"herd":{"grazed_kg":1328,"hay_fed_kg":0,"condition":63,"died":0,"animals":200}},{"week":5,"weather":{"celsius":-22,"snow_cm":17,"has_ice_crust":true},"herd":{"grazed_kg":463,"hay_fed_kg":0,"condition":53,"died":0,"animals":200}},{"week":6,"weather":{"celsius":-25,"snow_cm":14,"has_ice_crust":true},"herd":{"grazed_kg":589,"hay_fed_kg":0,"condition":43,"died":0,"animals":200}},{"week":7,"weather":{"celsius":-27,"snow_cm":13,"has_ice_crust":true},"herd":{"grazed_kg":640,"hay_fed_kg":0,"condition":34,"died":3,"animals":197}},{"week":8,"weather":{"celsius":-24,"snow_cm":12,"has_ice_crust":true},"herd":{"grazed_kg":714,"hay_fed_kg":0,"condition":25,"died":8,"animals":189}},{"week":9,"weather":{"celsius":-30,"snow_cm":11,"has_ice_crust":false},"herd":{"grazed_kg":1559,"hay_fed_kg":0,"condition":21,"died":9,"animals":180}},{"week":10,"weather":{"celsius":-19,"snow_cm":11,"has_ice_crust":false},"herd":{"grazed_kg":1587,"hay_fed_kg":0,"condition":19,"died":10,"animals":170}},{"week":11,"weather":{"celsius":-17,"snow_cm":13,"has_ice_crust":false},"herd":{"grazed_kg":1473,"hay_fed_kg":0,"condition":17,"died":10,"animals":160}},{"week":12,"weather":{"celsius":-18,"snow_cm":18,"has_ice_crust":false},"herd":{"grazed_kg":1145,"hay_fed_kg":0,"condition":13,"died":11,"animals":149}},{"week":13,"weather":{"celsius":-14,"snow_cm":17,"has_ice_crust":false},"herd":{"grazed_kg":1285,"hay_fed_kg":0,"condition":11,"died":11,"animals":138}},{"week":14,"weather":{"celsius":-10,"snow_cm":18,"has_ice_crust":false},"herd":{"grazed_kg":1278,"hay_fed_kg":0,"condition":10,"died":11,"animals":127}},{"week":15,"weather":{"celsius":-12,"snow_cm":23,"has_ice_crust":false},"herd":{"grazed_kg":926,"hay_fed_kg":0,"condition":6,"died":11,"animals":116}},{"week":16,"weather":{"celsius":-11,"snow_cm":30,"has_ice_crust":false},"herd":{"grazed_kg":335,"hay_fed_kg":0,"condition":0,"died":12,"animals":104}},{"week":17,"weather":{"celsius":-10,"snow_cm":31,"has_ice_crust":false},"herd":{"grazed_kg":284,"hay_fed_kg":0,"condition":0,"died":11,"animals":93}},{"week":18,"weather":{"celsius":-2,"snow_cm":22,"has_ice_crust":false},"herd":{"grazed_kg":930,"hay_fed_kg":0,"condition":1,"died":10,"animals":83}},{"week":19,"weather":{"celsius":2,"snow_cm":11,"has_ice_crust":false},"herd":{"grazed_kg":830,"hay_fed_kg":0,"condition":2,"died":8,"animals":75}},{"week":20,"weather":{"celsius":-1,"snow_cm":14,"has_ice_crust":false},"herd":{"grazed_kg":750,"hay_fed_kg":0,"condition":3,"died":7,"animals":68}}]}}