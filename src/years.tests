import ./names { name_key }
import ./patterns { Pattern, Progress }
import ./terms { YearEnd }

// The year that a name counts as for Acme, whose year ends on 31 March.
pub fn year_of(pattern: Str, name: Str) -> Int? {
  found = try Pattern.read(pattern).advance(Progress {}, name_key(name), Map())
  YearEnd { month: 3, day: 31 }.first_from(try found.day).year
}

test year_of {
  `{year}`, "2018"                => 2018
  `{year}`, "2018-19"             => 2019
  `{year}`, "2018_2019"           => 2019
  `{year}`, "2018–19"             => 2019
  `{year}`, "1999-00"             => 2000
  `{year}`, "2019-2018"           => 2019
  `{year}`, "2018-06"             => none
  `{year}`, "2018 old"            => none
  `{year}`, "1234"                => none
  `{year}`, "9999"                => none
  `FY{year}`, "fy2018"            => 2018
  `{year}*`, "2018-19 final"      => 2019
  `{year}*`, "2015 to 2018"       => 2018
  `{year}`, "2018 - 19"           => none
  `{year}*`, "2018-9"             => 2019
  `{year}*`, "2015 - 18"          => 2018
  `{year}*`, "2018 March 31"      => 2031
  `{year}*`, "2018-03-31"         => 2018
  `{year}*`, "2005-06-30"         => 2006
  `{year}*`, "2018-3-31"          => 2031
  `{year}*`, "2019-02-30"         => 2030
  `{year}*`, "2015 to 2019_03.31" => 2019
  `{year}*`, "2010-11-12"         => 2012
  `{year}*`, "1990-99 to 95"      => 2095
  `{year}*`, "2010 Q1"            => 2010
  `{year}*`, "2018 no 190"        => 2018
  `{year}*`, "2099 - 00"          => 2099
  `{year}*`, "20181"              => none
  `*{year}.pdf`, "no 12018.pdf"   => none
  `*{year}.pdf`, "2021 2018.pdf"  => 2021
}

// In each of these names, the run of years decides, or else is broken.
fn year_in(name: Str) -> Int? { year_of(`*{year}*`, name) }

test year_in {
  "2018-9-0"          => 2020
  "2018-0"            => 2018
  "2018 no 190-9"     => 2018
  "2010.11.12"        => 2012
  "2010.11.13"        => 2011
  "2015 to 18-9"      => 2019
  "2015—18-9"         => 2019
  "2015 thru 18-9"    => 2018
  "2015-16 to 18-9"   => 2018
  "2015 to 18 - 20-1" => 2020
}

type FirstYear = Int where 1900 <= it < 2097

test "a year and the next count as the next, whatever joins them" (first: FirstYear, text: Text) {
  joiner = text.char_list().filter(char => char is not '0'..='9').map(char => "{char}").join("")
  if joiner.is_empty() { return }

  second = "{first + 1}"
  third = "{first + 2}"
  for size in [2, 4] {
    span = "{first}{joiner}{second.last_bytes(size)}"
    expect year_of(`*{year}*`, span) == first + 1
    expect year_of(`*{year}*`, "FY{span} final") == first + 1
    expect year_of(`*{year}*`, "{span}{joiner}{third.last_bytes(size)}") == first + 2
  }
}
