name,email,domain,size,industry,region
Ann Lee,ann@acme.example,,,,
Bo Diaz,bo@acme.example,,300,,
Cy Park,,globex.example,,,
Di Shah,di@initech.example,,,,
Ed Cole,ed@mail.example,,,,
Flo Wu,,,,Retail,
