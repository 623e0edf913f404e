{"households":[{"household":1,"preparations":{"animals_sold":0,"sale_income":0,"hay_bought_kg":2500,"hay_cost":2000000,"hay_sold_kg":5000,"hay_income":1500000,"pasture_request":{"district":2,"trek_cost":1500000,"status":"granted"}},"died":0,"effect":{"deaths_avoided":0,"worth_gained":-3894000},"aid_effect":{"deaths_avoided":0,"worth_gained":-1544000}},{"household":2,"preparations":{"animals_sold":0,"sale_income":0,"hay_bought_kg":2500,"hay_cost":2000000,"hay_sold_kg":5000,"hay_income":1500000,"pasture_request":{"district":2,"trek_cost":1500000,"status":"granted"}},"died":0,"effect":{"deaths_avoided":0,"worth_gained":-3894000},"aid_effect":{"deaths_avoided":0,"worth_gained":-1544000}},{"household":3,"preparations":{"animals_sold":0,"sale_income":0,"hay_bought_kg":0,"hay_cost":0,"hay_sold_kg":0,"hay_income":0,"pasture_request":{"district":2,"trek_cost":1500000,"status":"granted"}},"died":0,"effect":{"deaths_avoided":0,"worth_gained":-2894000},"aid_effect":{"deaths_avoided":0,"worth_gained":406000}}]}