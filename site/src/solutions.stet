// How concentrated a jar's water glass is.

pub table Solution | label: Str {
  weak             | "Weak"
  normal           | "Normal"
  strong           | "Strong"
}
