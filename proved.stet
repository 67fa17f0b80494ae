// Gathers the proofs in proved/, which has a file for each subject. The package's users can't
// import any of them.

must be proved

// This refuses a `require` in the package, which its own `must not panic` would leave to callers.
must not panic

import ./proved/calls
import ./proved/decision
import ./proved/own_numbers
import ./proved/path
import ./proved/plans
import ./proved/porting
import ./proved/printing
