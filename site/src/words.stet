// How the screens word things.
import ../../src/roles { Role }

pub table role_title(role: Role) -> Str {
  :weaver => "Weaver"
  :desk   => "Order desk"
  :owner  => "Owner"
}
