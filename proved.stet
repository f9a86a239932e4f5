// The package's laws. Each is a function that makes the real calls, with a claim about what they
// return. The tests beside them show that those calls do return, which a proof leaves out. No file
// here has a "pub module" line, so the package's users can't import them.
//
// There's a file for each group in README.md's "What's proved", and each line there names its law.

must be proved

import ./laws/counts
import ./laws/damage
import ./laws/frames
import ./laws/limit
import ./laws/memory
