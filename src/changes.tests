fn described(kind: ColumnKind, source: Text?, warehouse: Text?) -> Text {
  between(kind, source, warehouse)?.describe() else "same"
}

test described {
  :other, "Ann", "Ann"                                   => "same"
  :other, none, none                                     => "same"
  :other, "", none                                       => "null in the warehouse"
  :other, none, ""                                       => "null in the source"
  :other, "Ann ", "Ann"                                  => "different spaces at the ends"
  :other, "Åsa", "åsa"                                   => "different letter case"
  :other, "Annabel", "Anna"                              => "cut short"
  :other, "Ann", "Bo"                                    => "different"
  :number, "19.99", "20"                                 => "rounded"
  :number, "-1.239", "-1.23"                             => "rounded"
  :number, "19.99", "1999"                               => "multiplied by 100"
  :number, "5", "0.5"                                    => "divided by 10"
  :number, "7", "8"                                      => "off by +1"
  :number, "0", "10"                                     => "off by +10"
  :number, "0.25", "-0.25"                               => "off by -0.5"
  :number, "-9223372036854775808", "9223372036854775807" => "off by +18446744073709551615"
  :number, "1", "NaN"                                    => "different"
  :number, "1", "1.0"                                    => "different"
  :time, "2027-01-09 06:30:00", "2027-01-09 07:30:00"    => "off by +1h"
  :time, "2027-01-09", "2027-01-08"                      => "off by -24h"
  :time, "2027-01-09 06:30:00.75", "2027-01-09 06:30:01" => "rounded"
  :time, "2027-01-09 06:30:00", "infinity"               => "different"
}

test "any two numbers can be described" (a: Int, b: Int, a_places: u8, b_places: u8) {
  source = signed_decimal(a, a_places % 20)
  warehouse = signed_decimal(b, b_places % 20)
  expect (described(:number, source, warehouse) == "same") == (source == warehouse)
}

test "any two texts can be described" (kind: ColumnKind, source: Text?, warehouse: Text?) {
  expect (described(kind, source, warehouse) == "same") == (source == warehouse)
}
