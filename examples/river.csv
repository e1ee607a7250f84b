id,name,nicknames,sex,born,died,village,father,mother,spouses,godparents
jovan,Jovan Ilić,Old Jovo,M,1898,1971,Vrelo,,,milica,
stevan,Stevan Marić,,M,1900,1968,Gornji Brod,,,danica,
luka,Luka Kovač,the Smith,M,1903,1980,Mlinovi,,,ruza; jelka,
pavle,Pavle Babić,,M,1901,1975,Vrbak,,,savka,
toma,Toma Lazić,Ferryman,M,1905,1990,Donji Brod,,,stana,
ilija,Ilija Savić,,M,1904,1966,Ušće,,,bosa,
milica,Milica Ilić,,F,1902,1985,Vrelo,,,,
danica,Danica Marić,Dana,F,1904,1979,Gornji Brod,,,,
ruza,Ruža Kovač,,F,1906,1933,Mlinovi,,,,
jelka,Jelka Kovač,,F,1912,1998,Mlinovi,,,,
savka,Savka Babić,,F,1905,1981,Vrbak,,,,
stana,Stana Lazić,,F,1908,1992,Donji Brod,,,,
bosa,Bosiljka Savić,Bosa,F,1907,1988,Ušće,,,,
petar1,Petar Ilić,Pera,M,1925,2003,Vrelo,jovan,milica,zorka,stevan
mara,Mara Marić,,F,1928,2014,Gornji Brod,jovan,milica,djordje,stevan; danica
desa,Desanka Lazić,Desa,F,1931,2020,Donji Brod,jovan,milica,rade,stevan
djordje,Đorđe Marić,Đoka,M,1926,2001,Gornji Brod,stevan,danica,,pavle
zorka,Zorka Ilić,,F,1929,2016,Vrelo,stevan,danica,,savka
milos,Miloš Kovač,,M,1930,2009,Mlinovi,luka,ruza,ljuba,toma
vera,Vera Babić,,F,1937,,Vrbak,luka,jelka,nikola1,stana
nikola1,Nikola Babić,Nidža,M,1933,2018,Vrbak,pavle,savka,,ilija
ljuba,Ljubica Kovač,Ljuba,F,1934,2022,Mlinovi,ilija,bosa,,milica
rade,Radomir Lazić,Rade,M,1929,2005,Donji Brod,toma,stana,,luka
sima,Sima Savić,Fisher,M,1931,2011,Ušće,ilija,bosa,kata,jovan
kata,Katarina Savić,Kata,F,1935,,Ušće,toma,stana,,jelka
marko,Marko Ilić,,M,1950,,Vrelo,petar1,zorka,nada,milos
olga,Olga Kovač,,F,1953,,Mlinovi,petar1,zorka,dragan,ljuba
branko,Branko Marić,Bane,M,1951,,Gornji Brod,djordje,mara,rada,nikola1
sofija,Sofija Savić,Soja,F,1955,,Ušće,djordje,mara,zoran,vera
dragan,Dragan Kovač,Miller,M,1952,2019,Mlinovi,milos,ljuba,,rade
rada,Radmila Marić,Rada,F,1956,,Gornji Brod,milos,ljuba,,desa
nada,Nada Ilić,,F,1957,,Vrelo,nikola1,vera,,kata
petar2,Petar Babić,Pera; Beekeeper,M,1959,,Vrbak,nikola1,vera,gordana,sima
milan,Milan Lazić,,M,1954,,Donji Brod,rade,desa,slavica; biljana,petar1
gordana,Gordana Babić,Goca,F,1960,,Vrbak,rade,desa,,zorka
zoran,Zoran Savić,,M,1956,,Ušće,sima,kata,,djordje
slavica,Slavica Lazić,,F,1958,1985,Donji Brod,,,,
biljana,Biljana Lazić,Bilja,F,1963,,Donji Brod,,,,
smilja,Smilja Savić,,F,1961,,Ušće,sima,kata,,mara
ana,Ana Ilić,Anka,F,1979,,Vrelo,marko,nada,vuk,rada
jelena,Jelena Perić,Jeca,F,1982,,Gornji Brod,marko,nada,goran,sofija
nikola2,Nikola Ilić,Little Nidža,M,1986,,Vrelo,marko,nada,,dragan
vuk,Vuk Radić,,M,1977,,Vrelo,,,,
goran,Goran Perić,Teacher,M,1980,,Gornji Brod,,,,
ivan,Ivan Kovač,,M,1978,,Mlinovi,dragan,olga,tijana,branko
milena,Milena Kovač,,F,1981,,Mlinovi,dragan,olga,,nada
stefan,Stefan Marić,,M,1980,,Gornji Brod,branko,rada,maja,petar2
dusan,Dušan Babić,Dule,M,1984,,Vrbak,petar2,gordana,ana2,zoran
maja,Maja Marić,,F,1987,,Gornji Brod,petar2,gordana,,smilja
bojan,Bojan Lazić,,M,1981,,Donji Brod,milan,slavica,,marko
tijana,Tijana Kovač,Tića,F,1988,,Mlinovi,milan,biljana,,olga
sanja,Sanja Lazić,,F,1991,,Donji Brod,milan,biljana,,gordana
lazar,Lazar Savić,Laza,M,1983,,Ušće,zoran,sofija,,milan
ana2,Ana Savić,,F,1985,,Ušće,zoran,sofija,,olga
uros,Uroš Savić,,M,1984,,Ušće,,smilja,,zoran
dunja,Dunja Savić,,F,1990,,Ušće,,smilja,,sofija
mila,Mila Radić,,F,2006,,Vrelo,vuk,ana,,dunja
filip,Filip Radić,Fića,M,2009,,Vrelo,vuk,ana,,bojan
sara,Sara Perić,,F,2010,,Gornji Brod,goran,jelena,,milena
luka2,Luka Kovač,Lule,M,2012,,Mlinovi,ivan,tijana,,lazar
teodora,Teodora Marić,Tea,F,2014,,Gornji Brod,stefan,maja,,ana
vasa,Vasilije Babić,Vasa,M,2016,,Vrbak,dusan,ana2,,nikola2
iva,Iva Savić,,F,2019,,Ušće,uros,sanja,,jelena
mihailo,Mihailo Tomić,the Hermit,M,1948,,Vrbak,,,,
