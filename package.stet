stet 55

limits demo/catalog.stet
  may edit catalog.txt
