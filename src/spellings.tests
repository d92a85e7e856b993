// Checks the glossary in tables/, by reading phrases with it.
import ./asking { readings, union }
import ./shipped { spellings_of }

fn listed(words: Str) -> List<Text> { words.words().map(word => copy word) }

test "the Latin and Swedish ordinals count up to the 31st" {
  known = shipped.loaded().glossary
  ones = listed("prima secunda tertia quarta quinta sexta septima octava nona")
  latin = ones
    + listed("decima undecima duodecima")
    + ones[2..].map(one => "decima {one}")
    + listed("vicesima")
    + ones.map(one => "vicesima {one}")
    + ["tricesima", "tricesima prima"]
  first =
    listed("första andra tredje fjärde femte sjätte sjunde åttonde nionde tionde elfte tolfte")
  swedish = first
    + listed("trettonde fjortonde femtonde sextonde sjuttonde artonde nittonde tjugonde")
    + first[..9].map(one => "tjugo{one}")
    + listed("trettionde trettioförsta")
  for number in 1..=31 {
    [in_digits] = readings(known, "Dom. {number} Trin.")[..] else panic("it has one reading")
    ordinal = latin[number - 1]
    for word in [ordinal, ordinal.replace("icesima", "igesima"), swedish[number - 1]] {
      expect readings(known, "Dom. {word} Trin.") == [in_digits]
    }
  }
}

test "each feast is known by its Latin and Swedish names" {
  known = shipped.loaded().glossary
  for (name, spellings) in [
    ("New Year", "Circumcisionis; Novi Anni; Nyårsdagen"),
    ("Epiphany", "Epiphaniae; Trium Regum; Trettondagen"),
    ("Conversion of St Paul", "Conversionis Pauli; Pålsmässa"),
    ("Candlemas", "Purificationis; Kyndelsmässa"),
    ("St Matthias", "Matthiae"),
    ("Annunciation", "Annunciationis; Marie Bebådelsedag; Vårfrudagen"),
    ("Quinquagesima", "Esto mihi; Fastlagssöndagen"),
    ("Ash Wednesday", "Cinerum; Askonsdagen"),
    ("Quadragesima", "Invocavit"),
    ("Laetare", "Midfastosöndagen"),
    ("Palm Sunday", "Palmarum; Palmsöndagen"),
    ("Maundy Thursday", "Viridium; Coena Domini; Skärtorsdagen"),
    ("Good Friday", "Parasceves; Långfredagen"),
    ("Easter", "Paschatos; Resurrectionis; Påskdagen"),
    ("Quasimodogeniti", "in Albis"),
    ("Rogate", "Vocem jucunditatis; Bönsöndagen"),
    ("Ascension", "Ascensionis; Kristi Himmelsfärdsdag"),
    ("Pentecost", "Pentecostes; Pingstdagen"),
    ("Trinity", "Trinitatis; Trefaldighetssöndagen"),
    ("St Philip and St James", "Philippi et Jacobi"),
    ("St John the Baptist", "Johannis Baptistae; Midsommardagen"),
    ("St Peter and St Paul", "Petri et Pauli; Persmässa"),
    ("Visitation", "Visitationis; Marie Besökelsedag"),
    ("St James", "Jacobi"),
    ("St Lawrence", "Laurentii; Larsmässa"),
    ("St Bartholomew", "Bartholomaei"),
    ("St Matthew", "Matthaei"),
    ("Michaelmas", "Michaelis; Mickelsmässa"),
    ("St Simon and St Jude", "Simonis et Judae"),
    ("All Saints", "Omnium Sanctorum; Allhelgona"),
    ("Martinmas", "Martini; Mårtensmässa"),
    ("Advent", "Adventus"),
    ("St Andrew", "Andreae; Andersmässa"),
    ("St Thomas", "Thomae; Tomasmässa"),
    ("Christmas", "Nativitatis; Juldagen"),
    ("St Stephen", "Stephani"),
    ("St John the Evangelist", "Johannis Evangelistae"),
    ("Holy Innocents", "Innocentium; Menlösa barns dag"),
    ("2nd day of Christmas", "Annandag Jul"),
    ("3rd day of Easter", "Tredjedag Påsk"),
    ("4th day of Pentecost", "Fjärdedag Pingst"),
    ("1st Sunday after Easter", "Sönd. efter Påskdagen"),
    ("1st Sunday after Pentecost", "Sönd. efter Pingstdagen"),
    ("1st Sunday after Christmas", "Sönd. efter Juldagen"),
  ] {
    for spelling in spellings.split(';') { expect readings(known, spelling) == [name] }
  }
}

const ambiguous: Map<Text, Text> = Map.of_pairs([
  ("Joh.", "St John the Baptist; St John the Evangelist"),
  ("Johannis", "St John the Baptist; St John the Evangelist"),
  ("Ju.", "Jubilate; Judica"),
  ("Mar.", "Annunciation; Candlemas; Martinmas; Visitation"),
  ("Mariae", "Annunciation; Candlemas; Visitation"),
  ("Matt.", "St Matthew; St Matthias"),
  ("Matth.", "St Matthew; St Matthias"),
  ("P.", "Easter; Pentecost"),
  ("Pauli", "Conversion of St Paul; St Peter and St Paul"),
  ("Qu.", "Quadragesima; Quasimodogeniti; Quinquagesima"),
  ("Qua.", "Quadragesima; Quasimodogeniti"),
  ("Tr.", "Epiphany; Trinity"),
  // The Swedish "i" is also a Roman numeral.
  ("i Adv.", "1st Sunday of Advent; Advent"),
  ("i Advent", "1st Sunday of Advent; Advent"),
])

test "the ambiguous spellings have all of their feasts" {
  known = shipped.loaded().glossary
  for spelling, names in ambiguous { expect readings(known, spelling).join("; ") == names }
}

test "any other spelling means only the feast in its row, and abbreviates one of its names" {
  loaded = shipped.loaded()
  for row in shipped.glossary_rows() {
    if not loaded.feasts.any(feast => feast.name == row.meaning) { continue }
    spellings = row.spellings.split(';').map(spelling => spelling.trim())
    in_full = spellings.filter(spelling => not spelling.contains("."))
    for spelling in spellings {
      if ambiguous.has(spelling) { continue }

      // "Coena" is no name by itself, so "Coena Dom." is checked as any abbreviation is.
      if spelling.strip_suffix(" Dom.") is some(latin) and latin != "Coena" {
        expect readings(loaded.glossary, latin) == [row.meaning]
        expect readings(loaded.glossary, spelling)
          == union([row.meaning], readings(loaded.glossary, "{latin} Dominica"))
        continue
      }

      expect readings(loaded.glossary, spelling) == [row.meaning]
      (stem, _) = spelling.cut('.')
      expect (spelling, in_full.any(name => name.contains(stem))) == (spelling, true)
    }
  }
}

test "the octave of any feast is read as post is, and also as the 8th or a count where it can be" {
  loaded = shipped.loaded()
  known = loaded.glossary
  octave = each("in Octava", "in Oct.", "infra Octavam", "infra Oct.")
  for feast in loaded.feasts.flat_map(feast => spellings_of(feast.name)) {
    for start in ["", "Dom.", "Fer.", "2", "Dom. 2"] {
      var expected = readings(known, "{start} post {feast}")
      if octave == "in Octava" {
        expected = union(expected, readings(known, "{start} 8 {feast}"))
      }

      if start == "" and octave.starts_with("in ") {
        expected = union(expected, readings(known, "Octave of {feast}"))
      }

      text = "{start} {octave} {feast}"
      expect (text, readings(known, text)) == (text, expected)
    }
  }
}

// The Latin names of the feasts of the Lord. "Ascension." and "Advent." are abbreviations too.
const before_domini: List<Text> = [
  "Circumcisionis", "Circumcis.", "Circumc.", "Circ.", "Novi Anni", "Nov. Anni", "Nov. Ann.",
  "Epiphaniae", "Epiphanias", "Epiphan.", "Epiph.", "Ep.", "Trium Regum", "Misericordia",
  "Misericordias", "Misericord.", "Miseric.", "Miser.", "Ascensionis", "Ascensionem", "Ascension",
  "Ascens.", "Asc.", "Adventus", "Advent", "Adv.", "Nativitatis", "Nativitatem", "Nativit.",
  "Nativ.", "Nat.", "Resurrectionis", "Resurr.",
]

test "Dom. is also Domini straight after a Latin name of a feast of the Lord, and nowhere else" {
  loaded = shipped.loaded()
  known = loaded.glossary
  for feast in loaded.feasts.flat_map(feast => spellings_of(feast.name)) {
    // These are Swedish, but can also be a numeral and a Latin name, which `start` tries.
    if feast.starts_with("i Adv") { continue }
    for start in ["", "Dom.", "Fer.", "2", "Dom. post", "Dom. 2 post"] {
      var expected = readings(known, "{start} {feast} Dominica")
      if before_domini.has(feast) {
        expected = union(expected, readings(known, "{start} {feast} Domini"))
      }

      text = "{start} {feast} Dom."
      expect (text, readings(known, text)) == (text, expected)
    }

    expect readings(known, "Dom. {feast}") == readings(known, "Dominica {feast}")
    expect readings(known, "{feast} Chr. Dom.") == readings(known, "{feast} Chr. Dominica")
  }
}

test "each weekday is known in English, Swedish and Latin, with any after or before" {
  known = shipped.loaded().glossary
  for (name, swedish, latin) in [
    ("Monday", "Måndag", "Lunae"),
    ("Tuesday", "Tisdag", "Martis"),
    ("Wednesday", "Onsdag", "Mercurii"),
    ("Thursday", "Torsdag", "Jovis"),
    ("Friday", "Fredag", "Veneris"),
    ("Saturday", "Lördag", "Saturni"),
  ] {
    for weekday in ["{name}", "{swedish}", "{swedish}en", "{latin}", "Die {latin}"] {
      for after in spellings_of("after") {
        expect readings(known, "{weekday} {after} Oculi") == ["{name} after Oculi"]
      }

      for before in ["ante", "före", "before"] {
        expect readings(known, "{weekday} {before} Oculi") == ["{name} before Oculi"]
      }
    }
  }
}

test "Feria with a number from 2 to 7, on either side, is Monday to Saturday" {
  known = shipped.loaded().glossary
  names = listed("Monday Tuesday Wednesday Thursday Friday Saturday")
  feria = each("Feria", "Fer.")
  for number in 0..=9 {
    for weekday in ["{feria} {number}", "{number}:a {feria}"] {
      for side in ["after", "before"] {
        var expected = List<Text>()
        if names.get(number - 2) is some(name) { expected.push("{name} {side} Oculi") }
        expect readings(known, "{weekday} {side} Oculi") == expected
      }
    }
  }
}

test "the day before, the day after, the octave and the eves are known by each spelling" {
  known = shipped.loaded().glossary
  for (name, spellings) in [
    ("Day before Oculi", "Vigilia Oculi; Vig. Oculi; Pridie Oculi; dagen före Oculi"),
    ("Day after Oculi", "Postridie Oculi; dagen efter Oculi"),
    ("Octave of Oculi", "Octava Oculi; in Octava Oculi; in Oct. Oculi"),
    ("Octave of Easter", "Octava Påskdagen; in Octava Påskdagen; in Oct. Påskdagen"),
    ("Octave of Pentecost", "Octava Pingstdagen; in Oct. Pingstdagen; Octave of Pingstdagen"),
    ("Octave of Christmas", "Octava Juldagen; in Oct. Juldagen; Octave of Juldagen"),
    ("Day before Christmas", "Julafton"),
    ("Day before New Year", "Nyårsafton"),
    ("Day before Easter", "Påskafton"),
    ("Day before Pentecost", "Pingstafton"),
    ("Day before St John the Baptist", "Midsommarafton"),
  ] {
    expect readings(known, name) == [name]
    for spelling in spellings.split(';') { expect readings(known, spelling) == [name] }
  }
}
