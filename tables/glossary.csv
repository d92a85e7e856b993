meaning,spellings
sunday,Dominica; Dominicae; Dominic.; Domin.; Dom.; Dnica; Dnca; Dca; D:ca; D.; Die Dom.; Die Dominica
sunday,Söndag; Söndagen; Sönd.; Sunday; kept on Sunday
day,Die; Dies; D.; Feria; Fer.; day
feast day,dag; dagen
after,post; p.; efter; eft.; e.; after
after,in Octava; in Oct.; infra Octavam; infra Oct.
before,ante; före; before
feria,Feria; Fer.
monday,Monday; Måndag; Måndagen; Lunae; Die Lunae
tuesday,Tuesday; Tisdag; Tisdagen; Martis; Die Martis
wednesday,Wednesday; Onsdag; Onsdagen; Mercurii; Die Mercurii
thursday,Thursday; Torsdag; Torsdagen; Jovis; Die Jovis
friday,Friday; Fredag; Fredagen; Veneris; Die Veneris
saturday,Saturday; Lördag; Lördagen; Saturni; Die Saturni; Sabbato
day before,Vigilia; Vig.; Pridie; dagen före; day before
day after,Postridie; dagen efter; day after
octave,Octava; in Octava; in Oct.; Octave of
filler,Festum; Festo; Fest.; in; Sancti; Sanctae; S.; St; S:t; SS.; Apostoli; Apost.; Christi; Chr.; Domini; på; of; den
ending,a; e; sta; dra; dje; die; de; te; nde; ma; da; tia; ta; va; na; st; nd; rd; th
1,prima; första
2,secunda; altera; andra
3,tertia; tredje; tredie
4,quarta; fjärde; fierde
5,quinta; femte
6,sexta; sjätte
7,septima; sjunde
8,octava; åttonde
9,nona; nionde
10,decima; tionde
11,undecima; elfte
12,duodecima; tolfte
13,decima tertia; trettonde
14,decima quarta; fjortonde
15,decima quinta; femtonde
16,decima sexta; sextonde
17,decima septima; sjuttonde
18,decima octava; artonde
19,decima nona; nittonde
20,vicesima; vigesima; tjugonde
21,vicesima prima; vigesima prima; tjugoförsta
22,vicesima secunda; vigesima secunda; tjugoandra
23,vicesima tertia; vigesima tertia; tjugotredje
24,vicesima quarta; vigesima quarta; tjugofjärde
25,vicesima quinta; vigesima quinta; tjugofemte
26,vicesima sexta; vigesima sexta; tjugosjätte
27,vicesima septima; vigesima septima; tjugosjunde
28,vicesima octava; vigesima octava; tjugoåttonde
29,vicesima nona; vigesima nona; tjugonionde
30,tricesima; trigesima; trettionde
31,tricesima prima; trigesima prima; trettioförsta
last,ultima; ult.; sista; last
2 + day,annandag
3 + day,tredjedag
4 + day,fjärdedag
january,January; Januari; Januarii; Jan.
february,February; Februari; Februarii; Febr.; Feb.
march,March; Mars; Martii; Mart.; Mar.
april,April; Aprilis; Apr.
may,May; Maj; Maji; Maii
june,June; Juni; Junii; Jun.
july,July; Juli; Julii; Jul.
august,August; Augusti; Aug.
september,September; Septembris; Septemb.; Sept.; Sep.
october,October; Oktober; Octobris; Octob.; Oct.; Okt.
november,November; Novembris; Novemb.; Nov.
december,December; Decembris; Decemb.; Dec.
New Year,New Year; Circumcisionis; Circumcis.; Circumc.; Circ.; Novi Anni; Nov. Anni; Nov. Ann.; Nyår; Nyårsdagen
New Year,Circumcisionis Dom.; Circumcis. Dom.; Circumc. Dom.; Circ. Dom.; Novi Anni Dom.; Nov. Anni Dom.; Nov. Ann. Dom.
eve + New Year,Nyårsafton
Epiphany,Epiphany; Epiphaniae; Epiphanias; Epiphan.; Epiph.; Ep.; Trium Regum; Trettondedagen; Trettondagen; Trett.; Tr.
Epiphany,Epiphaniae Dom.; Epiphanias Dom.; Epiphan. Dom.; Epiph. Dom.; Ep. Dom.; Trium Regum Dom.
Epiphany,Trettonde dag Jul; Trettonde dagen Jul; Trettondedag Jul; 13:de dag Jul
octave + Epiphany,Tjugonde dag Jul; Tjugonde dagen Jul; Tjugondedag Jul; 20:de dag Jul
Conversion of St Paul,Conversion of St Paul; Conversionis Pauli; Conv. Pauli; Pauli; Pålsmässa
Candlemas,Candlemas; Purificationis; Purif.; Purif. Mariae; Purif. Mar.; Mariae; Mar.; Kyndelsmässa; Kyndelsm.
St Matthias,St Matthias; Matthiae; Matth.; Matt.
Annunciation,Annunciation; Annunciationis; Annuntiationis; Annunc.; Annunt.; Annunc. Mariae; Annunc. Mar.; Mariae; Mar.; Marie Bebådelsedag; Vårfrudagen
Septuagesima,Septuagesima; Septuagesimae; Septuages.; Septuag.; Sept.
Sexagesima,Sexagesima; Sexagesimae; Sexages.; Sexag.; Sex.
Quinquagesima,Quinquagesima; Quinquagesimae; Quinquages.; Quinquag.; Quinq.; Qu.; Esto mihi; Fastlagssöndagen
Ash Wednesday,Ash Wednesday; Cinerum; Askonsdagen
Quadragesima,Quadragesima; Quadragesimae; Quadrages.; Quadrag.; Quadr.; Qua.; Qu.; Invocavit; Invoc.; i Fastan
Reminiscere,Reminiscere; Reminisc.; Remin.; Rem.
Oculi,Oculi; Ocul.
Laetare,Laetare; Lætare; Laet.; Læt.; Midfastosöndagen
Judica,Judica; Iudica; Jud.; Ju.
Palm Sunday,Palm Sunday; Palmarum; Palm.; Palmsöndagen
Maundy Thursday,Maundy Thursday; Viridium; Virid.; Coena Domini; Coena Dom.; Skärtorsdagen
Good Friday,Good Friday; Parasceves; Parasc.; Långfredagen; Långfr.
Easter,Easter; Pascha; Paschae; Paschatos; Pasch.; Pasc.; P.; Resurrectionis; Resurr.; Påsk
Easter,Resurrectionis Dom.; Resurr. Dom.
Easter + day,Påskdagen
after + Easter,efter Påskdagen; e. Påskdagen
octave + Easter,Octava Påskdagen; in Oct. Påskdagen; Octave of Påskdagen
eve + Easter,Påskafton
Quasimodogeniti,Quasimodogeniti; Quasimodo geniti; Quasimodo; Quasim.; Quas.; Qua.; Qu.; in Albis
Misericordia,Misericordia; Misericordias; Misericord.; Miseric.; Miser.
Misericordia,Misericordia Dom.; Misericordias Dom.; Misericord. Dom.; Miseric. Dom.; Miser. Dom.
Jubilate,Jubilate; Iubilate; Jubil.; Jub.; Ju.
Cantate,Cantate; Cant.
Rogate,Rogate; Rog.; Vocem jucunditatis; Bönsöndagen
Ascension,Ascension; Ascensionis; Ascensionem; Ascens.; Asc.; Kristi Himmelsfärdsdag; Himmelsf.
Ascension,Ascensionis Dom.; Ascensionem Dom.; Ascension. Dom.; Ascens. Dom.; Asc. Dom.
Exaudi,Exaudi; Exaud.
Pentecost,Pentecost; Pentecostes; Pentecosten; Pentec.; Pent.; P.; Pingst
Pentecost + day,Pingstdagen
after + Pentecost,efter Pingstdagen; e. Pingstdagen
octave + Pentecost,Octava Pingstdagen; in Oct. Pingstdagen; Octave of Pingstdagen
eve + Pentecost,Pingstafton
Trinity,Trinity; Trinitatis; Trinitat.; Trinit.; Trin.; Tr.; Trefaldighetssöndagen; Trefaldighet; Trefald.; Tref.
St Philip and St James,St Philip and St James; Philippi et Jacobi; Phil. et Jac.; Phil. Jac.
St John the Baptist,St John the Baptist; Johannis Baptistae; Johannis Bapt.; Joh. Bapt.; Johannis; Joh.; Midsommardagen; Midsommar
eve + St John the Baptist,Midsommarafton
St Peter and St Paul,St Peter and St Paul; Petri et Pauli; Petr. et Paul.; Petri; Pauli; Persmässa
Visitation,Visitation; Visitationis; Visit.; Visit. Mariae; Visit. Mar.; Mariae; Mar.; Marie Besökelsedag
St James,St James; Jacobi; Jac.
St Lawrence,St Lawrence; Laurentii; Laur.; Larsmässa
St Bartholomew,St Bartholomew; Bartholomaei; Barthol.; Barth.
St Matthew,St Matthew; Matthaei; Matth.; Matt.
Michaelmas,Michaelmas; Michaelis; Michael.; Mich.; Mikaeli; Mickelsmässa
St Simon and St Jude,St Simon and St Jude; Simonis et Judae; Sim. et Jud.; Sim. Jud.
All Saints,All Saints; Omnium Sanctorum; Omn. Sanct.; Omn. SS.; Allhelgona
Martinmas,Martinmas; Martini; Mart.; Mar.; Mårtensmässa
Advent,Advent; Adventus; Adv.; i Advent; i Adv.
Advent,Adventus Dom.; Advent. Dom.; Adv. Dom.
St Andrew,St Andrew; Andreae; Andr.; Andersmässa
St Thomas,St Thomas; Thomae; Thom.; Tomasmässa
Christmas,Christmas; Nativitatis; Nativitatem; Nativit.; Nativ.; Nat.; Jul
Christmas,Nativitatis Dom.; Nativitatem Dom.; Nativit. Dom.; Nativ. Dom.; Nat. Dom.
Christmas + day,Juldagen
after + Christmas,efter Juldagen; e. Juldagen
octave + Christmas,Octava Juldagen; in Oct. Juldagen; Octave of Juldagen
eve + Christmas,Julafton
St Stephen,St Stephen; Stephani; Steph.
St John the Evangelist,St John the Evangelist; Johannis Evangelistae; Johannis Evang.; Joh. Evang.; Joh. Ev.; Johannis; Joh.
Holy Innocents,Holy Innocents; Innocentium; Innoc.; Menlösa barns dag
