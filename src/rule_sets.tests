// Rules that several files of tests use.
import ./rule_file
import ./rules { Rules }

pub fn without_default() -> Rules {
  rule_file.parse("""
    rule background name=bg-* -> nice 10
    rule disk name=*-disk -> idle
    protect render name=Render -> nice 0
    protect audio name=*audio
    """)
}

pub fn with_default() -> Rules {
  rule_file.parse("""
    protect audio name=*audio*
    rule background name=bg-* -> nice 10
    rule default -> nice 0
    """)
}

pub fn raising_render() -> Rules {
  rule_file.parse("""
    protect render name=Render* -> nice -5
    rule background name=bg-* -> nice 10
    rule default -> nice 0
    """)
}
