// A video timing driver, which pulls a camera into step with the studio's reference.

pub module

// This runs in a camera's frame interrupt, so nothing that the hardware reports may crash it.
must not panic

import ./driver/format

pub type Format = format.Format
