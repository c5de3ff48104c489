team,service,region,item,usage,cost,currency,exchange_rate
search,compute,us-east,gpu-hours,9200,28152.00,USD,1
search,compute,us-west,gpu-hours,3400,10404.00,USD,1
search,compute,eu-west,cpu-hours,61500,10455.00,EUR,1.12
search,storage,us-east,gb-months,236000,5428.00,USD,1
search,network,us-east,egress-gb,40000,3600.00,USD,1
checkout,compute,eu-west,cpu-hours,104000,17680.00,EUR,1.12
checkout,compute,tokyo,cpu-hours,30000,810000,JPY,0.0065
checkout,database,eu-west,instance-hours,7440,16740.00,EUR,1.12
checkout,database,tokyo,instance-hours,1488,528240,JPY,0.0065
checkout,network,eu-west,egress-gb,31000,2480.00,EUR,1.12
analytics,storage,us-east,archive-gb,180000,3780.00,USD,1
analytics,storage,us-west,archive-gb,90000,1890.00,USD,1
analytics,logging,us-east,ingested-gb,31000,15500.00,USD,1
analytics,warehouse,us-west,scanned-tb,2900,10150.00,USD,1
analytics,database,us-west,instance-hours,2232,5267.52,USD,1
platform,compute,us-west,cpu-hours,64000,10240.00,USD,1
platform,logging,eu-west,ingested-gb,3000,1440.00,EUR,1.12
platform,support,global,plan,,5500.00,USD,1
,compute,tokyo,gpu-hours,620,291400,JPY,0.0065
