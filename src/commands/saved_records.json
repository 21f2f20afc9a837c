{"tolerance":0.300,"boxes":{"catan":{"name":"Catan","pieces":[{"name":"die","grams":4.100,"full":2,"minimum":2},{"name":"robber","grams":9.000,"full":1,"minimum":1},{"name":"road","grams":0.600,"full":60,"minimum":56},{"name":"settlement","grams":1.100,"full":20,"minimum":18},{"name":"city","grams":2.300,"full":16,"minimum":14},{"name":"resource card","grams":1.700,"full":95,"minimum":85}],"contents":{"die":2,"robber":1,"road":60,"settlement":20,"city":16,"resource card":95},"expected":1200.000,"history":[{"counted":{"night":"2026-03-14","counts":{"die":2,"robber":1,"road":60,"settlement":20,"city":16,"resource card":95},"expected":1200.000,"is_fresh_weight":true}},{"weighed":{"night":"2026-03-14","table":3,"grams":1195.900}},{"weighed":{"night":"2026-03-14","grams":1195.900}}],"as_counted":{}},"azul":{"name":"Azul","pieces":[{"name":"tile","grams":3.200,"full":100,"minimum":96},{"name":"factory","grams":12.000,"full":9,"minimum":9},{"name":"score marker","grams":0.700,"full":4,"minimum":2}],"contents":{"tile":100,"factory":9,"score marker":4},"expected":900.000,"history":[{"counted":{"night":"2026-03-14","counts":{"tile":100,"factory":9,"score marker":4},"expected":900.000,"is_fresh_weight":true}},{"weighed":{"night":"2026-03-14","table":9,"grams":930.000}},{"weighed":{"night":"2026-03-14","grams":930.000}}],"as_counted":{}}},"finds":[{"number":1,"what":"red die","grams":4.100,"table":20,"night":"2026-03-14","pieces":1}],"finds_ever":1}
