import ./grants/samples { day }

fn events_of(line: Str) -> List<Event> {
  var words = Words.new(line)
  read_events(edit words)
}

fn terms_from(lines: [Str]) -> Terms? {
  var draft = Draft.new()
  for line in lines {
    var words = Words.new(line)
    draft.read_term(edit words)
  }

  draft.finish()
}

test events_of {
  "receipt g 5"                          => [:receipt("g", 5)]
  "refund g 5"                           => [:refund("g", 5)]
  "expense e 5 books"                    => [:expense("e", 5, "books")]
  "expense e 5 books charge g"           => [:expense("e", 5, "books"), :charge("e", "g", none)]
  "reclassify e#1 rent"                  => [:reclassify("e#1", "rent")]
  "charge e g 2"                         => [:charge("e", "g", 2)]
  "charge e g max"                       => [:charge_max("e", "g")]
  "charge e max"                         => [:charge("e", "max", none)]
  "expense e 5 books charge g max"       => [:expense("e", 5, "books"), :charge_max("e", "g")]
  "expense e 5 books charge max"         => [:expense("e", 5, "books"), :charge("e", "max", none)]
  "uncharge e g"                         => [:uncharge("e", "g", none)]
  "disallow e g 2"                       => [:disallow("e", "g", 2)]
  "donation d 5 match g"                 => [:donation("d", 5), :match_gift("d", "g")]
  "match d g"                            => [:match_gift("d", "g")]
  "reverse d"                            => [:reverse_gift("d")]
  "waive-match g"                        => [:waive_match("g")]
  "submit-report g r"                    => [:report("g", "r", :submit)]
  "accept-report g r"                    => [:report("g", "r", :accept)]
  "reject-report g r"                    => [:report("g", "r", :reject)]
  "waive-report g r"                     => [:report("g", "r", :waive)]
  "request-extension g gifts 2027-03-31" => [:request_extension("g", :gifts, day("2027-03-31"))]
  "approve-extension g spending"         => [:approve_extension("g", :spending, none)]
  "approve-extension g gifts 2027-01-31" => [:approve_extension("g", :gifts, day("2027-01-31"))]
  "deny-extension g spending"            => [:deny_extension("g", :spending)]
  "request-rebudget g books rent 5"      => [:request_rebudget("g", "books", "rent", 5)]
  "approve-rebudget g books rent"        => [:approve_rebudget("g", "books", "rent", none)]
  "approve-rebudget g books rent 2"      => [:approve_rebudget("g", "books", "rent", 2)]
  "deny-rebudget g books rent"           => [:deny_rebudget("g", "books", "rent")]
  "terminate g"                          => [:terminate("g")]
}

test "a word that's wrong, missing or left over is refused" {
  expect events_of("reciept g 5") fails Unexpected { found: some("reciept"), .. }
  expect events_of("receipt g") fails Unexpected { found: none, .. }
  expect events_of("receipt g 5 000") fails Unexpected { found: some("000"), .. }
  expect events_of("uncharge e g max") fails Unexpected { found: some("max"), .. }
  expect events_of("reclassify e rent 5") fails Unexpected { found: some("5"), .. }
  expect events_of("reclassify e #rent") fails Unexpected { found: none, .. }
  expect events_of("charge e g max 5") fails Unexpected { found: some("5"), .. }
  expect events_of("donation d 5 match g h") fails Unexpected { found: some("h"), .. }
  expect events_of("request-extension g gifts 2027-02-30") fails Unexpected {
    found: some("2027-02-30"),
    ..,
  }
}

test "every kind of term is read" {
  terms = terms_from([
    "purpose books tutoring",
    "period 2026-01-01 2026-12-31",
    "gifts 2025-11-01 2026-03-31",
    "report midyear 2026-07-31",
    "installment 10 match 5",
    "installment 20 match 7 pro-rata after midyear opens 2026-07-01",
    "budget tutoring 12",
    "budget books 18",
    "leeway 15%",
  ])
  expect terms == Terms {
    purposes: ["books", "tutoring"],
    period: Period { first: day("2026-01-01"), last: day("2026-12-31") },
    gift_period: Period { first: day("2025-11-01"), last: day("2026-03-31") },
    reports: Map.of_pairs<Text, Date>([("midyear", day("2026-07-31"))]),
    budgets: Map.of_pairs<Text, Amount>([("books", 18), ("tutoring", 12)]),
    leeway: 15,
    installments: [
      Installment { amount: 10, matching: Match { target: 5 } },
      Installment {
        amount: 20,
        opens: day("2026-07-01"),
        reports: ["midyear"],
        matching: Match { target: 7, is_pro_rata: true },
      },
    ],
  }
}

test "purposes and awaited reports add up" {
  terms = terms_from([
    "purpose books",
    "purpose tutoring",
    "period 2026-01-01 2026-12-31",
    "installment 10 after midyear after audit after midyear",
  ])
  expect terms?.purposes == ["books", "tutoring"]
  expect terms?.installments == [Installment { amount: 10, reports: ["midyear", "audit"] }]
}

test "a term can't be given twice" {
  line = each("period 2026-01-01 2026-12-31", "gifts 2026-01-01 2026-12-31", "report r 2026-01-01")
  expect terms_from([line, line]) fails Repeated { .. }
  expect terms_from(["installment 10 match 5 match 6"]) fails Repeated { term: "match" }
}

test "an unknown term or condition is refused" {
  expect terms_from([each("overhead 5", "budget 5", "installment 10 unless")]) fails Unexpected {
    ..,
  }
}
