import ./samples { helper, lead_with }

test "a blank is no value" {
  var lead = Lead.new()
  lead.fill("domain", each("", "  ", "\u{a0}\t"), :team)
  expect lead.question_for(helper("firms", "domain", "size", 1)) is none
}

test "a question has just the required fields, without the space around them" {
  var lead = lead_with("name=Ann")
  lead.fill("domain", " acme.com ", :team)
  expect lead.question_for(helper("firms", "domain", "size", 1))
    == Question { helper: "firms", fields: [("domain", "acme.com")] }
  expect lead.question_for(helper("firms", "domain phone", "size", 1)) is none
  expect lead.values["domain"].text == " acme.com "
}

test "only the field named domain is sent in its plain form, and the lead keeps it as it was" {
  var lead = lead_with("website=www.Acme.com")
  lead.fill("domain", "\u{a0}www.Acme.com ", each(Source.team, Source.helper("whois")))
  expect lead.question_for(helper("firms", "domain website", "size", 1))?.fields
    == [("domain", "acme.com"), ("website", "www.Acme.com")]
  expect lead.values["domain"].text == "\u{a0}www.Acme.com "
}

test "a domain with no plain form is sent as it's written, and never as a blank" {
  written = each("https://www.Acme.com/about", "HTTPS://", "www.", "/")
  var lead = Lead.new()
  lead.fill("domain", " {written} ", :team)
  expect lead.question_for(helper("firms", "domain", "size", 1))?.fields == [("domain", written)]
}
