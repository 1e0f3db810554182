# headerfit
Chooses and orders the optional fields of a small packet header, meeting each one's offset rule with as little filler as possible.
