// The kinds of account. server/members keeps a role as a number, and each includes the lower ones.
import json { Json }

pub table Role  | level: Int {
  customer      | 0
  operator      | 1
  administrator | 2
}

pub Role is Json
