test remark {
  24  => "The kindling trade thanks you."
  25  => "Try leaning away from the joint that creaks."
  50  => "A fair day's sitting."
  70  => "The foreman nods."
  85  => "You have the finest seat in the business."
  104 => "You have the finest seat in the business."
}
