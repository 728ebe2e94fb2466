fn read_back(typed: Str) -> Text? { text(try read(typed)) }

test read_back {
  "1900"         => "1900"
  "+3.50"        => "3.5"
  "−40"          => "-40"
  "-1,234,567.5" => "-1234567.5"
  "3e8"          => "300000000"
  "3,5"          => none
  "0,125"        => none
  "1234,567"     => none
  "1.000,5"      => none
  "1,2e3"        => none
  "twelve"       => none
  "1e999"        => none
}
