stet 55

limits
  only src/checksum, test/hostile_streams may use crc.crc32c
