// The made-up staff, whom an admin can load to try the app.
import ../share/roles { Role }
import ../share/round { Round }
import ./state { UserName }

pub data SamplePerson { name: UserName, email: Text, role: Role, round: Round? = none }

pub const sample_staff: List<SamplePerson> = [
  SamplePerson { name: "Owen Price", email: "owen@example.com", role: :carrier, round: :minster },
  SamplePerson { name: "Priya Nair", email: "priya@example.com", role: :carrier, round: :orchards },
  SamplePerson { name: "Tom Okafor", email: "tom@example.com", role: :carrier, round: :riverside },
  SamplePerson { name: "Marta Kowal", email: "marta@example.com", role: :carrier, round: :commons },
  SamplePerson { name: "Lena Fischer", email: "lena@example.com", role: :sorting_lead },
  SamplePerson { name: "Sam Whitlock", email: "sam@example.com", role: :supervisor },
]
