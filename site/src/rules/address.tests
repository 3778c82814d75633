fn named_on(today: Str, name: Str) -> Text? {
  place_named(name, Date.parse(today) else panic("that isn't a date")).map(place => place.title())
}

test named_on {
  "2027-03-01", "daily"      => "Daily 2027-03-01"
  "2027-03-01", "0000-01-01" => "Daily 0000-01-01"
  "2027-03-01", "2027-03-03" => "Daily 2027-03-03"
  "2027-03-01", "2027-03-04" => none
  "2027-03-01", "2027-02-30" => none
  "2027-03-01", "2027-3-1"   => none
  "2027-03-01", "20270301"   => none
  "2027-03-01", "24"         => "Herd 24 of 24"
  "2027-03-01", "25"         => none
  "2027-03-01", ""           => none
  "2027-12-31", "2028-01-02" => "Daily 2028-01-02"
  "2028-02-28", "2028-03-02" => none
  "9999-12-31", "9999-12-31" => "Daily 9999-12-31"
}
