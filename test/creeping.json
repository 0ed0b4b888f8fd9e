{"outline": [[0.0, -5.0], [0.061251581524583265, -5.493635803509342], [0.4721359549995793, -6.834062241002363], [1.4971326344940101, -8.640306617280903], [3.2491969623290635, -10.399186938124421], [5.656854249492379, -11.606601717798213], [8.47213595499958, -11.897423278642144], [11.317816150421335, -11.1251964336417], [13.763819204711734, -9.371322893124], [15.416286183895126, -6.887894632102916], [16.0, -4.000000000000001], [15.416286183895126, -1.0046365420987315], [13.763819204711739, 1.8991869381244193], [11.31781615042134, 4.629309921967068], [8.47213595499958, 7.189219346142772], [5.6568542494923815, 9.606601717798211], [3.2491969623290653, 11.871322893123999], [1.4971326344940112, 13.90012515145574], [0.4721359549995798, 15.542266173501734], [0.06125158152458339, 16.622234955210768], [2.9386816277228384e-47, 17.0], [-0.0612515815245831, 16.62223495521077], [-0.47213595499957695, 15.54226617350174], [-1.4971326344940097, 13.900125151455743], [-3.2491969623290617, 11.871322893124002], [-5.656854249492379, 9.606601717798213], [-8.472135954999576, 7.189219346142775], [-11.317816150421335, 4.629309921967072], [-13.763819204711734, 1.8991869381244244], [-15.41628618389512, -1.0046365420987207], [-16.0, -3.9999999999999964], [-15.416286183895126, -6.887894632102913], [-13.763819204711739, -9.371322893123999], [-11.317816150421343, -11.125196433641694], [-8.472135954999583, -11.897423278642144], [-5.656854249492384, -11.606601717798211], [-3.249196962329067, -10.399186938124426], [-1.4971326344940123, -8.640306617280908], [-0.4721359549995803, -6.834062241002366], [-0.06125158152458356, -5.493635803509339]], "bubbles": [{"name": "b0", "area": 79.94432662274126, "center": [-7.053342764612228, 1.3745556449713536], "pinned": true}, {"name": "b1", "area": 2115.50867781323, "center": [-12.751981204114255, 2.6152912509134367]}, {"name": "b2", "area": 558.0639341227965, "center": [2.0058028499018405, 3.0966623031845817], "pinned": true}, {"name": "b3", "area": 826.3978642457871, "center": [-1.5685921893155097, -3.9452115854384946]}], "fit_areas": true}
