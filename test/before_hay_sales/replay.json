{"effect":{"deaths_avoided":1,"worth_gained":-145000},"aid_effect":{"deaths_avoided":47,"worth_gained":8935000},"with_preparations":{"wintered_in":1,"preparations":{"animals_sold":10,"sale_income":1200000,"hay_bought_kg":2000,"hay_cost":1000000},"aid_kg":6000,"animals":{"opening":200,"sold":10,"died":0,"born":11,"closing":201},"closing":{"animals":201,"hay_kg":0,"cash":3150000},"worth":33300000,"weeks":[{"week":1,"weather":{"celsius":-16,"snow_cm":1,"has_ice_crust":false},"herd":{"grazed_kg":1900,"hay_fed_kg":0,"condition":81,"died":0,"animals":190}},{"week":2,"weather":{"celsius":-25,"snow_cm":0,"has_ice_crust":false},"herd":{"grazed_kg":2090,"hay_fed_kg":0,"condition":82,"died":0,"animals":190}},{"week":3,"weather":{"celsius":-18,"snow_cm":0,"has_ice_crust":false},"herd":{"grazed_kg":1900,"hay_fed_kg":0,"condition":83,"died":0,"animals":190}},{"week":4,"weather":{"celsius":-23,"snow_cm":0,"has_ice_crust":false},"herd":{"grazed_kg":1900,"hay_fed_kg":0,"condition":84,"died":0,"animals":190}},{"week":5,"weather":{"celsius":-28,"snow_cm":0,"has_ice_crust":false},"herd":{"grazed_kg":2280,"hay_fed_kg":0,"condition":85,"died":0,"animals":190}},{"week":6,"weather":{"celsius":-26,"snow_cm":2,"has_ice_crust":false},"herd":{"grazed_kg":2090,"hay_fed_kg":0,"condition":86,"died":0,"animals":190}},{"week":7,"weather":{"celsius":-25,"snow_cm":6,"has_ice_crust":false},"herd":{"grazed_kg":2090,"hay_fed_kg":0,"condition":87,"died":0,"animals":190}},{"week":8,"weather":{"celsius":-22,"snow_cm":16,"has_ice_crust":false},"herd":{"grazed_kg":1900,"hay_fed_kg":0,"condition":88,"died":0,"animals":190}},{"week":9,"weather":{"celsius":-24,"snow_cm":25,"has_ice_crust":false},"herd":{"grazed_kg":1449,"hay_fed_kg":641,"condition":89,"died":0,"animals":190}},{"week":10,"weather":{"celsius":-28,"snow_cm":32,"has_ice_crust":false},"herd":{"grazed_kg":247,"hay_fed_kg":2033,"condition":90,"died":0,"animals":190}},{"week":11,"weather":{"celsius":-22,"snow_cm":28,"has_ice_crust":false},"herd":{"grazed_kg":1085,"hay_fed_kg":815,"condition":91,"died":0,"animals":190}},{"week":12,"weather":{"celsius":-16,"snow_cm":25,"has_ice_crust":false},"herd":{"grazed_kg":1855,"hay_fed_kg":45,"condition":92,"died":0,"animals":190}},{"week":13,"weather":{"celsius":-17,"snow_cm":31,"has_ice_crust":false},"herd":{"grazed_kg":568,"hay_fed_kg":1332,"condition":93,"died":0,"animals":190}},{"week":14,"weather":{"celsius":-16,"snow_cm":38,"has_ice_crust":false},"herd":{"grazed_kg":0,"hay_fed_kg":1900,"condition":94,"died":0,"animals":190}},{"week":15,"weather":{"celsius":-15,"snow_cm":39,"has_ice_crust":true},"herd":{"grazed_kg":0,"hay_fed_kg":1900,"condition":95,"died":0,"animals":190}},{"week":16,"weather":{"celsius":-7,"snow_cm":34,"has_ice_crust":true},"herd":{"grazed_kg":0,"hay_fed_kg":334,"condition":84,"died":0,"animals":190}},{"week":17,"weather":{"celsius":-6,"snow_cm":37,"has_ice_crust":true},"herd":{"grazed_kg":0,"hay_fed_kg":0,"condition":71,"died":0,"animals":190}},{"week":18,"weather":{"celsius":-5,"snow_cm":37,"has_ice_crust":true},"herd":{"grazed_kg":0,"hay_fed_kg":0,"condition":58,"died":0,"animals":190}},{"week":19,"weather":{"celsius":-1,"snow_cm":18,"has_ice_crust":false},"herd":{"grazed_kg":1900,"hay_fed_kg":0,"condition":59,"died":0,"animals":190}},{"week":20,"weather":{"celsius":-2,"snow_cm":10,"has_ice_crust":false},"herd":{"grazed_kg":1900,"hay_fed_kg":0,"condition":60,"died":0,"animals":190}}]},"without_preparations":{"wintered_in":1,"preparations":{"animals_sold":0,"sale_income":0,"hay_bought_kg":0,"hay_cost":0},"aid_kg":6000,"animals":{"opening":200,"sold":0,"died":1,"born":4,"closing":203},"closing":{"animals":203,"hay_kg":0,"cash":2995000},"worth":33445000,"weeks":[{"week":1,"weather":{"celsius":-16,"snow_cm":1,"has_ice_crust":false},"herd":{"grazed_kg":2000,"hay_fed_kg":0,"condition":81,"died":0,"animals":200}},{"week":2,"weather":{"celsius":-25,"snow_cm":0,"has_ice_crust":false},"herd":{"grazed_kg":2200,"hay_fed_kg":0,"condition":82,"died":0,"animals":200}},{"week":3,"weather":{"celsius":-18,"snow_cm":0,"has_ice_crust":false},"herd":{"grazed_kg":2000,"hay_fed_kg":0,"condition":83,"died":0,"animals":200}},{"week":4,"weather":{"celsius":-23,"snow_cm":0,"has_ice_crust":false},"herd":{"grazed_kg":2000,"hay_fed_kg":0,"condition":84,"died":0,"animals":200}},{"week":5,"weather":{"celsius":-28,"snow_cm":0,"has_ice_crust":false},"herd":{"grazed_kg":2400,"hay_fed_kg":0,"condition":85,"died":0,"animals":200}},{"week":6,"weather":{"celsius":-26,"snow_cm":2,"has_ice_crust":false},"herd":{"grazed_kg":2200,"hay_fed_kg":0,"condition":86,"died":0,"animals":200}},{"week":7,"weather":{"celsius":-25,"snow_cm":6,"has_ice_crust":false},"herd":{"grazed_kg":2200,"hay_fed_kg":0,"condition":87,"died":0,"animals":200}},{"week":8,"weather":{"celsius":-22,"snow_cm":16,"has_ice_crust":false},"herd":{"grazed_kg":2000,"hay_fed_kg":0,"condition":88,"died":0,"animals":200}},{"week":9,"weather":{"celsius":-24,"snow_cm":25,"has_ice_crust":false},"herd":{"grazed_kg":1479,"hay_fed_kg":721,"condition":89,"died":0,"animals":200}},{"week":10,"weather":{"celsius":-28,"snow_cm":32,"has_ice_crust":false},"herd":{"grazed_kg":252,"hay_fed_kg":2148,"condition":90,"died":0,"animals":200}},{"week":11,"weather":{"celsius":-22,"snow_cm":28,"has_ice_crust":false},"herd":{"grazed_kg":1108,"hay_fed_kg":892,"condition":91,"died":0,"animals":200}},{"week":12,"weather":{"celsius":-16,"snow_cm":25,"has_ice_crust":false},"herd":{"grazed_kg":1893,"hay_fed_kg":107,"condition":92,"died":0,"animals":200}},{"week":13,"weather":{"celsius":-17,"snow_cm":31,"has_ice_crust":false},"herd":{"grazed_kg":579,"hay_fed_kg":1421,"condition":93,"died":0,"animals":200}},{"week":14,"weather":{"celsius":-16,"snow_cm":38,"has_ice_crust":false},"herd":{"grazed_kg":0,"hay_fed_kg":1711,"condition":91,"died":0,"animals":200}},{"week":15,"weather":{"celsius":-15,"snow_cm":39,"has_ice_crust":true},"herd":{"grazed_kg":0,"hay_fed_kg":0,"condition":78,"died":0,"animals":200}},{"week":16,"weather":{"celsius":-7,"snow_cm":34,"has_ice_crust":true},"herd":{"grazed_kg":0,"hay_fed_kg":0,"condition":65,"died":0,"animals":200}},{"week":17,"weather":{"celsius":-6,"snow_cm":37,"has_ice_crust":true},"herd":{"grazed_kg":0,"hay_fed_kg":0,"condition":52,"died":0,"animals":200}},{"week":18,"weather":{"celsius":-5,"snow_cm":37,"has_ice_crust":true},"herd":{"grazed_kg":0,"hay_fed_kg":0,"condition":39,"died":1,"animals":199}},{"week":19,"weather":{"celsius":-1,"snow_cm":18,"has_ice_crust":false},"herd":{"grazed_kg":1990,"hay_fed_kg":0,"condition":40,"died":0,"animals":199}},{"week":20,"weather":{"celsius":-2,"snow_cm":10,"has_ice_crust":false},"herd":{"grazed_kg":1990,"hay_fed_kg":0,"condition":41,"died":0,"animals":199}}]},"without_aid":{"wintered_in":1,"preparations":{"animals_sold":10,"sale_income":1200000,"hay_bought_kg":2000,"hay_cost":1000000},"aid_kg":0,"animals":{"opening":200,"sold":10,"died":47,"born":0,"closing":143},"closing":{"animals":143,"hay_kg":0,"cash":2915000},"worth":24365000,"weeks":[{"week":1,"weather":{"celsius":-16,"snow_cm":1,"has_ice_crust":false},"herd":{"grazed_kg":1900,"hay_fed_kg":0,"condition":81,"died":0,"animals":190}},{"week":2,"weather":{"celsius":-25,"snow_cm":0,"has_ice_crust":false},"herd":{"grazed_kg":2090,"hay_fed_kg":0,"condition":82,"died":0,"animals":190}},{"week":3,"weather":{"celsius":-18,"snow_cm":0,"has_ice_crust":false},"herd":{"grazed_kg":1900,"hay_fed_kg":0,"condition":83,"died":0,"animals":190}},{"week":4,"weather":{"celsius":-23,"snow_cm":0,"has_ice_crust":false},"herd":{"grazed_kg":1900,"hay_fed_kg":0,"condition":84,"died":0,"animals":190}},{"week":5,"weather":{"celsius":-28,"snow_cm":0,"has_ice_crust":false},"herd":{"grazed_kg":2280,"hay_fed_kg":0,"condition":85,"died":0,"animals":190}},{"week":6,"weather":{"celsius":-26,"snow_cm":2,"has_ice_crust":false},"herd":{"grazed_kg":2090,"hay_fed_kg":0,"condition":86,"died":0,"animals":190}},{"week":7,"weather":{"celsius":-25,"snow_cm":6,"has_ice_crust":false},"herd":{"grazed_kg":2090,"hay_fed_kg":0,"condition":87,"died":0,"animals":190}},{"week":8,"weather":{"celsius":-22,"snow_cm":16,"has_ice_crust":false},"herd":{"grazed_kg":1900,"hay_fed_kg":0,"condition":88,"died":0,"animals":190}},{"week":9,"weather":{"celsius":-24,"snow_cm":25,"has_ice_crust":false},"herd":{"grazed_kg":1449,"hay_fed_kg":641,"condition":89,"died":0,"animals":190}},{"week":10,"weather":{"celsius":-28,"snow_cm":32,"has_ice_crust":false},"herd":{"grazed_kg":247,"hay_fed_kg":2033,"condition":90,"died":0,"animals":190}},{"week":11,"weather":{"celsius":-22,"snow_cm":28,"has_ice_crust":false},"herd":{"grazed_kg":1085,"hay_fed_kg":326,"condition":86,"died":0,"animals":190}},{"week":12,"weather":{"celsius":-16,"snow_cm":25,"has_ice_crust":false},"herd":{"grazed_kg":1855,"hay_fed_kg":0,"condition":85,"died":0,"animals":190}},{"week":13,"weather":{"celsius":-17,"snow_cm":31,"has_ice_crust":false},"herd":{"grazed_kg":568,"hay_fed_kg":0,"condition":76,"died":0,"animals":190}},{"week":14,"weather":{"celsius":-16,"snow_cm":38,"has_ice_crust":false},"herd":{"grazed_kg":0,"hay_fed_kg":0,"condition":63,"died":0,"animals":190}},{"week":15,"weather":{"celsius":-15,"snow_cm":39,"has_ice_crust":true},"herd":{"grazed_kg":0,"hay_fed_kg":0,"condition":50,"died":0,"animals":190}},{"week":16,"weather":{"celsius":-7,"snow_cm":34,"has_ice_crust":true},"herd":{"grazed_kg":0,"hay_fed_kg":0,"condition":37,"died":2,"animals":188}},{"week":17,"weather":{"celsius":-6,"snow_cm":37,"has_ice_crust":true},"herd":{"grazed_kg":0,"hay_fed_kg":0,"condition":24,"died":8,"animals":180}},{"week":18,"weather":{"celsius":-5,"snow_cm":37,"has_ice_crust":true},"herd":{"grazed_kg":0,"hay_fed_kg":0,"condition":11,"died":14,"animals":166}},{"week":19,"weather":{"celsius":-1,"snow_cm":18,"has_ice_crust":false},"herd":{"grazed_kg":1660,"hay_fed_kg":0,"condition":12,"died":12,"animals":154}},{"week":20,"weather":{"celsius":-2,"snow_cm":10,"has_ice_crust":false},"herd":{"grazed_kg":1540,"hay_fed_kg":0,"condition":13,"died":11,"animals":143}}]}}