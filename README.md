# cutcheck

Compares a film's latest edit with the effects vendor's deliveries, frame by frame. See SPEC.md.
