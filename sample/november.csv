team,service,region,item,usage,cost,currency,exchange_rate
search,compute,us-east,gpu-hours,4000,12240.00,USD,1
search,compute,us-west,gpu-hours,1500,4590.00,USD,1
search,compute,eu-west,cpu-hours,60000,10200.00,EUR,1.08
search,storage,us-east,gb-months,210000,4830.00,USD,1
search,network,us-east,egress-gb,40000,3600.00,USD,1
checkout,compute,eu-west,cpu-hours,90000,15300.00,EUR,1.08
checkout,compute,tokyo,cpu-hours,30000,810000,JPY,0.0067
checkout,database,eu-west,instance-hours,7200,13680.00,EUR,1.08
checkout,database,tokyo,instance-hours,1440,432000,JPY,0.0067
checkout,network,eu-west,egress-gb,25000,2000.00,EUR,1.08
analytics,storage,us-east,archive-gb,900000,18900.00,USD,1
analytics,storage,us-west,archive-gb,150000,3150.00,USD,1
analytics,logging,us-east,ingested-gb,6000,3000.00,USD,1
analytics,warehouse,us-west,scanned-tb,1600,10000.00,USD,1
analytics,database,us-west,instance-hours,2160,4320.00,USD,1
platform,compute,us-west,cpu-hours,70000,11200.00,USD,1
platform,logging,eu-west,ingested-gb,3000,1440.00,EUR,1.08
platform,support,global,plan,,5000.00,USD,1
platform,compute,us-east,startup-credit,,-2500.00,USD,1
