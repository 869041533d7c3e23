// A truck's stay in the inspection yard.
import ./lane { Visit }

pub data Stay { visit: Visit }
