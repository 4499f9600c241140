title,issues
Coastal Studies,"12, 13(1-3), 13(5-6)"
Coastal Studies,13(10/11)-14(2)
Coastal Studies,14(3/4)
Coastal Studies,14(5-9)
Coastal Studies,14(12)-15(2)
Alpine Botany Review,1-3
Alpine Botany Review,4(1-3)
