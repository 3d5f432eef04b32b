// Finds the constants that needn't be tried as starting values.
//
// In a field that's alone in its pool, a constant needn't be a starting value if the same tests
// accept a value that no rule assigns, which is called its proxy. A record with the proxy runs as
// one with the constant does, until a rule assigns the field and the two become the same. So it
// loops or has several outcomes whenever that one does, and a table's rows needn't each be tried
// with all of its results.
//
// proxy_races.stet has the one case in which the constant is tried after all.
import ./pools { ClassKey, Partition }

// Each of a lone field's constants that has a proxy, with that proxy, by their classes' positions.
internal fn proxies_in(partition: Partition) -> List<(Size, Size)> {
  var proxies = List<(Size, Size)>()
  for position in 0..partition.size {
    key = partition.key_at(position)
    if key.constant is none { continue }

    unassigned = ClassKey { signature: copy key.signature, constant: none }
    if partition.position(unassigned) is some(proxy) { proxies.push((position, proxy)) }
  }

  proxies
}
