card,name,class
1001,Amara Okafor,1A
1002,Ben Fischer,1A
1003,Chloé Martin,1A
1004,Dev Patel,1A
1005,Elif Yılmaz,1A
1006,Finn O'Brien,1A
1007,Grace Kim,1A
1008,Hugo Silva,1A
1009,Isla Reid,1A
1010,Jonah Cohen,1A
1011,Kai Nakamura,1B
1012,Lena Novak,1B
1013,Mateo García,1B
1014,Nia Brooks,1B
1015,Omar Haddad,1B
1016,Priya Nair,1B
1017,Quinn Taylor,1B
1018,Rosa Rossi,1B
1019,Sam Whitaker,1B
1020,Tess Larsen,1B
1021,Umar Khan,2A
1022,Vera Ivanova,2A
1023,Will Carter,2A
1024,Ximena Cruz,2A
1025,Yusuf Ali,2A
1026,Zoë Bakker,2A
1027,Arlo Hughes,2A
1028,Bea Santos,2A
1029,Cal Murphy,2A
1030,Dina Petrov,2A
