import ../rules/day { Day }
import ../rules/sample

pub live today = Day(sample.plan())
