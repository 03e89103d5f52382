test "one company's website has one plain form" {
  written = each(
    "acme.com",
    "Acme.com",
    "acme.com/",
    "https://www.acme.com/",
    "HTTP://WWW.ACME.COM",
    "www.www.acme.com",
  )

  expect plain_form(written) == "acme.com"
}

test "nothing else is dropped" {
  domain = each("shop.acme.com", "www2.acme.com", "wwwacme.com", "shop.www.acme.com", "a-1.", "www")
  expect plain_form(domain) == domain
}

test "a value with any other character left has no plain form" {
  written = each(
    "linkedin.com/company/Acme",
    "acme.com//",
    "acme.com:80",
    "acme_1.com",
    "ftp://acme.com",
    "http://https://acme.com",
    "https://http://acme.com",
    "www.http://acme.com",
    "https:// acme.com",
    "Müller.de",
    "\u{212a}.com",  // The kelvin sign, which Unicode would lower to a k.
  )

  expect plain_form(written) is none
}

test "a value with nothing left has no plain form" {
  expect plain_form(each("https://", "www.", "/", "HTTP://www.WWW./")) is none
}
