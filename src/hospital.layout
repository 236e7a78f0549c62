# The built-in hospital: three zones of stations, joined by an express trunk.

zone stores
diverter stores-1 on stores 8m
station storeroom on stores-1 24m bin 8 empties 12
diverter stores-2 on stores-1 32m
station pharmacy on stores-2 16m bin 4 empties 4
station lab on stores-2 40m bin 6 empties 2

zone acute
diverter acute-1 on acute 8m
station emergency on acute-1 48m bin 4 empties 3
diverter acute-2 on acute-1 24m
station icu on acute-2 16m bin 3 empties 2
station surgery on acute-2 32m bin 3 empties 2

zone wards
diverter wards-1 on wards 8m
station maternity on wards-1 32m bin 2 empties 2
diverter wards-2 on wards-1 16m
station pediatrics on wards-2 24m bin 2 empties 2
station oncology on wards-2 40m bin 2 empties 1

zone trunk
diverter trunk-1 on trunk 8m
bay stores-bay on stores-1 16m and trunk-1 80m places 3
bay acute-bay on acute-1 16m and trunk-1 56m places 2
bay wards-bay on wards-1 16m and trunk-1 96m places 2
