test parse_number {
  "0"                    => 0
  "4096"                 => 4096
  "0x2000_00fF"          => 0x2000_00ff
  "192K"                 => 196_608
  "0x10M"                => 0x100_0000
  "4G"                   => 0x1_0000_0000
  ""                     => none
  "K"                    => none
  "0x"                   => none
  "-1"                   => none
  "4k"                   => none
  "1KM"                  => none
  "08000000"             => none
  "9223372036854775807K" => none
  "99999999999999999999" => none
}

test size_text {
  0             => "0"
  1000          => "1000"
  1536          => "1536"
  3072          => "3K"
  0x1_0000_0000 => "4G"
}

test "what's written reads back" (number: u32, permissions: Permissions) {
  expect parse_number(hex(number)) == Int(number)
  expect parse_number(size_text(number)) == Int(number)
  expect parse_permissions(permissions.letters()) == permissions
}

test "permissions need all three places, in order" {
  expect parse_permissions(each("rw", "wr-", "rwx-", "RW-", "")) is none
}
