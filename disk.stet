// Archives in files. Only the index is held in memory, so a file can be of any size.
//
// The public calls are at the top of these parts:
//
//   disk/reader.stet   `Reader.open`, `find`, `find_nearest` and `records`
//   disk/save.stet     `save`
//   disk/merge.stet    `merge` and `merge_archives`
//   disk/ranges.stet   `file_holds`, which is only for claims

pub module

import grants
import io

import ./strikes {
  BadRecords, CantMerge, Damaged, Index, MergeCounts, Period, RecordSize, Strike, TargetChanged,
}

part disk/reader, disk/save, disk/merge, disk/target, disk/archive_file, disk/ranges
