import ./plot { Approach }

test cpa {
  :too_soon                                     => "ERROR A CPA takes two radar reports, and you have had only one.\n"
  :not_closing                                  => "CPA not closing\n"
  :uncertain                                    => "CPA uncertain: she may still be closing\n"
  :closing(Approach { range: 18, minutes: 14 }) => "CPA 1.8 nm in 14 min\n"
}
