// One returned contribution.
import ../share/payments { Return }

pub data Payment { id: Text, original: Return }
