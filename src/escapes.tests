test at_start {
  "%2Fa"                              => :percent('/')
  "%e9"                               => :percent(0xe9)
  "%2"                                => none
  "%2G"                               => none
  "%+1"                               => none
  "%1é"                               => none
  "a%20"                              => none
  ""                                  => none
  "&amp;amp;"                         => :entity(5)
  "&frac12;"                          => :entity(8)
  "&CounterClockwiseContourIntegral;" => :entity(33)
  "&#47;a"                            => :entity(5)
  "&#x1F600;"                         => :entity(9)
  "&#X2f;"                            => :entity(6)
  "&#47a"                             => :entity(4)
  "&#;"                               => none
  "&#x;"                              => none
  "&#"                                => none
  "&"                                 => none
  "&;"                                => none
  "&madeup;"                          => none
  "&apos"                             => none
  "&nbsp"                             => :bare_name(5)
  "&frac123"                          => :bare_name(7)
  "&notit;"                           => :bare_name(4)
  "&notin;"                           => :entity(7)
}
