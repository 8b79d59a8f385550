employee,manager
ann@corp.example,maria@corp.example
bob@corp.example,maria@corp.example
cho@corp.example,omar@corp.example
