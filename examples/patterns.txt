# Volumes start in October. It was monthly with a combined summer issue, and is now quarterly.
title Coastal Studies
  lag 30 days
  from Oct 2018 as 12(1)
    volume Oct-Jun Jul+Aug Sep
    suspended Apr 2020 to Jun 2020
  from Oct 2021 as 15(1)
    volume Oct Jan Apr Jul

# Its numbering stood still during the war, and then took up where it had left off.
title Alpine Botany Review
  from Spring 1938 as 1(1)
    volume Spring Summer Fall Winter
    suspended Spring 1940 to Winter 1945/46
  from Spring 1946 as 3(1)
    ceased Winter 1947/48
