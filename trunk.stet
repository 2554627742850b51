// A voice trunk, which carries many calls over one thin line.

pub module
