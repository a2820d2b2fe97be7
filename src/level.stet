// How much harm a detail can do.
import json { Json }
import server/store { Table }
import ./paper { Detail }

pub table Level | rank: Int {
  mild          | 0
  serious       | 1
  grave         | 2
}

pub Level is Json

claim Level.mild.rank < Level.serious.rank < Level.grave.rank

// The labels that the fund has agreed on, facts and details alike.
pub type LabelList = Table<Detail, Level>
